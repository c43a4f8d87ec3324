import ./helpers { new_book, tell }

const readme: [u8] = embed "../README.md"

test "the README's session runs as shown" {
  var book = new_book(7)
  page = readme.utf8_lossy()
  exchanges = page.split_text("\n    > ").map(each => "{each}")[1..]
  expect not exchanges.is_empty()
  for exchange in exchanges {
    [line, ..] = exchange.lines() else panic("a > should be followed by a command")

    // The reply is indented, and ends where the page's own words go on.
    below = exchange.lines()[1..]
    end = below.find_where(row => not row.is_empty() and not row.starts_with("    "))
      else below.size
    shown = below[..end].map(row => row.trim_prefix("    ")).join("\n")
    expect tell(edit book, line) == "{shown.trim_end()}\n"
  }
}

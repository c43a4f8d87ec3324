// These tests run the real main on a simulated machine.
import server/scenarios {
  CommandResult, check_all_or_nothing, check_concurrent, main_host, read_file, run_command,
  write_file,
}
import tasks
import ./helpers { new_book, tell }

fn with_tool(scene: fn()) { scenarios.run(main, autostart: false, scene) }

test "the sky and the date are the same in the next session" with scenarios {
  with_tool(() => {
    _ = run_command("", input: "today 412-3-17\n")
    first = run_command("", input: "sky\n")
    expect first.exit_code == 0 and first.stdout.contains(" 412:")
    expect run_command("horoscopes.json", input: "\nsky 412-3-17\nquit\nsky\n") == first
  })
}

test "a book keeps its own seed" with scenarios {
  with_tool(() => {
    expect run_command("book --seed 7").exit_code == 0
    saved = read_file("book")
    refused = run_command("book --seed 8", input: "next\n")
    expect refused.exit_code == 1 and refused.stderr.contains("has seed 7")
    expect refused.stdout == "" and read_file("book") == saved
  })
}

test "a file that isn't a book is left alone" with scenarios {
  with_tool(() => {
    write_file("letter", "Dear Mira")
    refused = run_command("letter", input: "next\n")
    expect refused.exit_code == 1 and refused.stderr.contains("the book can't be read")
    expect refused.stdout == "" and read_file("letter") == "Dear Mira"
  })
}

test "whatever fails, a forecast is saved whole or not at all" with scenarios {
  with_tool(() => {
    _ = run_command("--seed 7", input: "born Mira 974-3-17\nforecast\n")
    check_all_or_nothing("", input: "forecast Mira tomorrow\n")
  })
}

test "two people who consult her at once lose nothing" with scenarios {
  with_tool(() => {
    _ = run_command("--seed 7", input: "born Mira 974-3-17\n")
    check_concurrent("", "", first_input: "forecast Mira\n", second_input: "born Mira 975-1-1\n")
  })
}

test "two people who rename at once can't give two bodies one name" with scenarios {
  with_tool(() => {
    _ = run_command("--seed 7")
    check_concurrent(
      "",
      "",
      first_input: "rename sun to Eye\n",
      second_input: "rename moon to EYE\n",
    )
  })
}

test "what can't be saved isn't shown" with scenarios {
  with_tool(() => {
    _ = run_command("--seed 7", input: "born Mira 974-3-17\nforecast\n")
    saved = read_file("horoscopes.json")
    greeting = run_command("").stdout
    main_host().edit_disk((edit disk) => disk.free_bytes = 0)
    line = each(
      "forecast tomorrow",
      "lucky Mira",
      "danger Mira",
      "best 2 days of love for Mira",
      "happened Mira bad",
      "rename moon to Lunara",
    )
    refused = run_command("", input: "{line}\n")
    expect refused.exit_code == 1 and refused.stdout == greeting
    expect read_file("horoscopes.json") == saved
  })
}

test "a session for each line prints just what one book in memory would reply" with scenarios {
  lines = """
    born Mira 974-3-17
    born Tobin 971-11-2
    forecast
    rename Orrara to Mammon
    happened Mira bad
    wedding Mira and Tobin
    danger Tobin
    worst 3 days of battle for Mira and Tobin
    lessons
    history
    """

  with_tool(() => {
    var book = new_book(7)
    for line in lines.lines() {
      expect run_command("--seed 7", input: "{line}\n").stdout
        == "{commands.greeting(book)}\n{tell(edit book, line)}\n"
    }
  })
}

test "quit ends the session, even with more on the line" with scenarios {
  with_tool(() => {
    line = each("Quit now", "quit\u{a0}")
    left = run_command("--seed 7", input: "today\n{line}\ntoday\n")
    expect left.exit_code == 0
    expect left.stdout == "{commands.greeting(new_book(7))}\nToday is 1 Frostwane 1000.\n\n"
  })
}

test "a mistyped book is said to be new, and the one that was meant isn't" with scenarios {
  with_tool(() => {
    _ = run_command("campaign.json --seed 7", input: "born Mira 974-3-17\n")
    expect run_command("campain.json --seed 7", input: "people\n") == CommandResult {
      stdout: """
        Come in, and mind the brass. You are under the sky of Peloth, and today is 1
        Frostwane 1000. Say help if you need it.

        Nobody yet. Try: born Mira 974-3-17


        """,
      stderr: "Starting a new book: campain.json\n",
    }

    expect run_command("campaign.json --seed 7").stderr == ""
  })
}

// A way to name a book. `file` is the one that it leads to, and `shown` is what she should call it.
table Naming | argument: Str          | file: Str            | shown: Str {
  unnamed    | ""                     | "horoscopes.json"    | "horoscopes.json"
  usual      | "./horoscopes.json"    | "horoscopes.json"    | "./horoscopes.json"
  plain      | "book"                 | "book"               | "book"
  dotted     | "./book"               | "book"               | "./book"
  winding    | "././book"             | "book"               | "././book"
  spaced     | `"Élin's war, 2.json"` | "Élin's war, 2.json" | "Élin's war, 2.json"
  no_folder  | "lost/book"            | "lost/book"          | "lost/book"
}

table SeedOption | argument: Str {
  random         | ""
  seven          | "--seed 7"
  eight          | "--seed 8"
}

test "a session says that it's starting a book just when it creates one" (
  sessions: [(Naming, SeedOption, Bool); 6],
) with scenarios {
  with_tool(() => {
    for (naming, seed, is_removed_first) in sessions {
      if is_removed_first {
        main_host().edit_disk((edit disk) => _ = disk.files.swap_remove(naming.file))
      }

      was_missing = read_file(naming.file) is none
      ran = run_command("{naming.argument} {seed.argument}", input: "next\n")
      if was_missing and read_file(naming.file) is not none {
        expect ran.exit_code == 0 and ran.stderr == "Starting a new book: {naming.shown}\n"
      } else {
        expect if ran.exit_code == 0 {
          ran.stderr == ""
        } else {
          not ran.stderr.contains("Starting")
        }
      }
    }
  })
}

test "of several people who open a missing book at once, just one is told it's new" with scenarios {
  with_tool(() => {
    notices = tasks.map([1, 2, 3], _ => run_command("book --seed 7").stderr)
    expect notices.join("") == "Starting a new book: book\n"
  })
}

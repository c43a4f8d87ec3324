import ./drawn { Example }
import ./helpers { example_book, new_book, read_conditions }
import ./printed { row_for }

test "each condition is met on just the days when her printed sky and forecasts say so" {
  book = example_book()
  example = each(Example.all)
  [condition] = read_conditions(book, example.wording) else panic("it should be one condition")
  days = List.filled_by(360, day => 360_000 + day)
  for day in days {
    expect condition.is_met(book, day) == example.looks_met(book, day)
  }

  expect 0 < days.count(day => condition.is_met(book, day)) < 360
}

test "a phase that's printed or asked for goes by how far the moon is ahead of the sun" {
  // This sky has a dark moon too.
  book = new_book(1)
  moon = book.sky.bodies[each(1, 2)].first_name
  var leads = Set<Int>()
  for day in 0..1500 {
    row = row_for(book, moon, day)
    lead = (row.degree - row_for(book, book.sky.bodies[0].first_name, day).degree).floor_mod(360)
    leads.add(lead)
    for phase in ["new", "waxing", "full", "waning"] {
      is_due = phase == phase_at(lead)
      expect row.remarks.has(phase) == is_due
      expect read_conditions(book, "{moon} {phase}")[0].is_met(book, day) == is_due
    }
  }

  expect [15, 16, 164, 165, 195, 196, 344, 345].all(edge => leads.has(edge))
}

table phase_at(degrees_ahead: Int) -> Str {
  16..=164  => "waxing"
  165..=195 => "full"
  196..=344 => "waning"
  else      => "new"
}

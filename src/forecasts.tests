import ./helpers { new_book, tell }

test "a forecast is made once, and read out after that" {
  var book = new_book()
  first = tell(edit book, "born Mira 974-3-17\nforecast Mira tomorrow")
  expect tell(edit book, "next\nforecast mira") == first
  expect book.forecasts.map(forecast => forecast.text) == [first]
}

test "a forecast for everyone leaves out the unborn" {
  var book = new_book()
  all = tell(edit book, "born Mira 974-3-17\nborn Pip tomorrow\nborn Tobin today\nforecast")
  expect all == tell(edit book, "forecast Mira") + "\n" + tell(edit book, "forecast Tobin")
  expect tell(edit book, "forecast Pip").contains("isn't born until")
  expect tell(edit book, "forecast 1-1-1").contains("nobody who is born")
}

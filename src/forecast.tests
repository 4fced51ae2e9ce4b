import ./samples { sequence_of }

fn forecast_of(terms: Str) -> Forecast {
  :found(answer) = search.search(sequence_of(terms), 3) else panic("the sample has a rule")
  Forecast(answer)
}

fn later_term(terms: Str, position: Int) -> Text {
  var forecast = forecast_of(terms)
  "{forecast.term_at(position, :at)}"
}

test later_term {
  "0 1 1 2 3 5 8 13", 8        => "21"
  "0 1 1 2 3 5 8 13", 100      => "354224848179261915075"
  "1 1 2 5 14 42 132 429", 50  => "1978261657756160653623774456"
  "32 -16 8 -4 2 -1", 8        => "1/8"
  "1 3 3 1 0 0 0 0", 9         => "0"
  "1 1 2 3 4 9 8 27 16 81", 20 => "1024"
  "1 1 2 3 4 9 8 27 16 81", 21 => "59049"
}

test "where one strand's rule would divide by zero, that strand stops and the other goes on" {
  var forecast = forecast_of("1/16 1 1/14 2 1/12 4 1/10 8 1/8 16 1/6 32 1/4 64")
  expect "{forecast.term_at(14, :at)}" == "1/2"
  expect forecast.term_at(16, :at) fails Undetermined { position: 16 }
  expect "{forecast.term_at(17, :at)}" == "256"
  expect forecast.term_at(18, :at) fails Undetermined { position: 16 }
}

test "multipliers that depend on position reach 100 million past their own strand's last term" {
  var forecast = forecast_of("1/2 1 1/4 2 1/6 4 1/8 8 1/10 16 1/12 32 1/14 64")
  expect forecast.term_at(100_000_014, :at) fails OutOfReach {}
  expect forecast.term_at(Int.max_value() - 1, :at) fails OutOfReach {}
  expect "{forecast.term_at(17, :at)}" == "256"
}

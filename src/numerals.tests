fn text_of(units: Int, places: Size) -> Text { decimal_text(Integer.from_int(units), places) }

test text_of {
  0, 0    => "0"
  0, 2    => "0.00"
  5, 2    => "0.05"
  1000, 1 => "100.0"
}

expect percent_text(Integer.from_int(10).pow(22), 20) == "100.00000000000000000000%"

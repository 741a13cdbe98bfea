// The claims about both files take a cell's number from here.
test read_points {
  "55"                   => 55
  "52.5 %"               => 52.5
  "+.5%"                 => 0.5
  "-3"                   => -3
  "5e1"                  => 50
  "0.000000000000001"    => 0.000000000000001
  "50.00000000000000000" => 50
  "0.0000000000000001"   => none
  "55%%"                 => none
  "%"                    => none
  "52,5"                 => none
}

// They take which names match from here.
test "names match in any case and either spelling of an accent, but not without it" {
  names: List<Text> = ["Elite", "Élite"]
  expect find_name(names, "ELITE") == 0
  expect find_name(names, "e\u{301}lite") == 1
  expect find_name(names, "Elites") is none
}

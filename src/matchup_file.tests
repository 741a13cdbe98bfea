import csv
import random
import ./samples { FactionCount, matchups_from }

fn problems_in(text: Str) -> List<Text> {
  _ = read(text) catch refusal { return refusal.problems }
  []
}

test "reads a table as a spreadsheet exports it, with its rows in any order" {
  game = read(
    "\u{feff}Faction, Elves ,\"Orcs, Wild\"\r\n\"orcs, wild\",47.5 %,-\r\nElves,,52.5%\r\n,,\r\n"
  )
  expect game.names == ["Elves", "Orcs, Wild"]
  expect game.matchups.rates == [[50, 52.5], [47.5, 50]]
}

test "spaces around a quoted cell are dropped, as they are around any other" {
  game =
    read("\u{feff}\"Faction\", Elves, \"Orcs, Wild\"\nElves, -, \"60\"\n\"Orcs, Wild\" , 40, -\n")
  expect game.names == ["Elves", "Orcs, Wild"]
  expect game.matchups.rates == [[50, 60], [40, 50]]
}

test "every matchup that doesn't add up is reported" {
  expect problems_in(",A,B,C\nA,,55,10\nB,46,51,0\nC,90,99.9,\n") == [
    "A against B (55%) and B against A (46%) add up to 101%, not 100%",
    "B against itself must be 50%, but is 51%",
    "B against C (0%) and C against B (99.9%) add up to 99.9%, not 100%",
  ]
}

test "rates have to add up to the last decimal place" (rate: Rate, error: i8) {
  opposing = 100 - rate + matchups.Points.units(error)
  problems = problems_in(",A,B\nA,,{rate}\nB,{opposing},\n")
  expect problems.size == if error == 0 { 0 } else { 1 }
}

test "a rate that isn't a percentage is refused, and never rounded" {
  cell = each("", "-", "half", "-1", "100.1", "50.0000000000000001", "1e99")
  expect problems_in(",A,B\nA,,{cell}\nB,50,\n") == [
    "line 2: A against B: expected a win rate from 0 to 100, with at most 15 decimal places, "
      + "but found \"{cell}\"",
  ]
}

expect problems_in("\n") == ["the file is empty"]
expect problems_in(";A;B\n") == ["line 1: expected a header with commas between its cells"]
expect problems_in(",A,*\n") == ["line 1: * can't be a faction's name"]
expect problems_in(",A,a\n") == ["line 1: a is named twice"]
expect problems_in(",A,\n") == ["line 1: the name in column 3 is empty"]

// A zero-width space can't be seen in the file or in the report.
expect problems_in(",A,A\u{200b}\n") == ["line 1: A\u{200b} is named twice"]
expect problems_in(",A,*\u{200b}\n") == ["line 1: *\u{200b} can't be a faction's name"]
expect problems_in(",A,\u{200b}\n") == ["line 1: the name in column 3 is empty"]

expect problems_in(",A\u{1b}\n")
  == ["line 1: the name in column 2 has a line break or a control character"]

expect problems_in(",A,B\nA,50\n") == ["line 2: expected 3 cells, but found 2"]
expect problems_in(",A,B\nA,50,50\n") == ["B has no row"]
expect problems_in(",A\nA,50\n\nA,50\n") == ["line 4: A already has a row"]
expect problems_in(",A\nB,50\n") == ["line 2: B isn't in the header"]
expect problems_in(",A\n\"A,50\n") == ["line 2: a quote isn't closed"]
expect problems_in(",A\nA, \"50\n") == ["line 2: a quote isn't closed"]
expect problems_in(",A\nA, \"5\" 0\n") == ["line 2: there's text after a cell's closing quote"]

// The proofs start from the cells, so this covers the way there from the text.
test "a table reads back whatever its rows' order, quoting, case and spacing" (
  size: FactionCount,
  rates: [Rate; 21],
  seed: u64,
) {
  table = matchups_from(size, rates)
  all_names: List<Text> = ["Elves", "Orcs, Wild", "The \"Old\" Ones", "Élite", "50", "-", "A + B"]
  names = all_names[..size]
  var rng = random.new(seed), rows = List<List<Text>>()
  for faction, name in names {
    cells = table.rates[faction].map(rate => match rng.below(3) {
      0 => rate.text()
      1 => "{points_text(rate)}%"
      else => " {points_text(rate)} % "
    })

    rows.push([" {name.upper_ascii()}"] + cells)
  }

  rows.push(List<Text>.filled(size + 1, " "))
  rng.shuffle(edit rows)
  var text = ""
  csv.add_exact_row(edit text, ["Faction"] + names, ',')
  for row in rows { csv.add_exact_row(edit text, row, ',') }

  game = read(text)
  expect game.names == names and game.matchups.rates == table.rates
}

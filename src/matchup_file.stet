// Reads the matchup table: a header that names the factions, and then a row of win rates for each.
import ./matchups { Matchups, Rate, add_up, even, is_consistent, is_square, points_text }
import ./sheet { Refusal, Row, are_distinct }

// The names are in the header's order, as the factions of `matchups` are.
pub data Game { names: List<Text>, matchups: Matchups } where names.size == matchups.size()

// The cell is that number, or it's on the diagonal and was left blank for 50%.
spec fn gives_rate(cell: Str, rate: Rate, is_diagonal: Bool) -> Bool {
  if is_diagonal and (cell == "" or cell == "-") {
    rate == 50
  } else {
    sheet.read_points(cell) == rate
  }
}

spec fn gives_rates(row: Row, against: [Rate], faction: Int) -> Bool {
  against.size < row.cells.size and every opponent, rate in against {
    gives_rate(row.cells[opponent + 1], rate, faction == opponent)
  }
}

// Wherever a row is in the file, its cells are the rates of the faction that it names, against the
// opponents in the header. No faction lacks a row, and no row is ignored.
spec fn are_rates_in(rates: [List<Rate>], rows: [Row], names: [Text]) -> Bool {
  rates.size == names.size
    and (every name in names {
      any row in rows { row.is_for(name) }
    })
    and (every row in rows {
      any name in names { row.is_for(name) }
    })
    and every row in rows {
      every faction, name in names {
        not row.is_for(name) or gives_rates(row, rates[faction], faction)
      }
    }
}

pub fn read(text: Str) -> Game {
  claim if succeeds {
    sheet.read(text) returns (header, rows)
      and result.names == header.cells[1..]
      and are_distinct(result.names)
      and are_rates_in(result.matchups.rates, rows, result.names)
  }

  // Once the cells are read, only their sums decide.
  claim every read_rates(_, _) returned rates { succeeds == is_consistent(rates) }

  (header, rows) = sheet.read(text)
  names = read_names(header)
  rates = read_rates(rows, names)
  matchups = Matchups.of(rates) else fail Refusal { problems: wrong_sums(names, rates) }
  Game { names, matchups }
}

// The header's first cell is only a label.
fn read_names(header: Row) -> List<Text> {
  require header.cells.size >= 2
  claim if succeeds {
    result.size > 0 and result == header.cells[1..] and are_distinct(result)
  }

  var names = List<Text>()
  for column in 1..header.cells.size {
    name = header.name(column)
    if sheet.name_key(name) == sheet.everyone {
      fail header.refusal("{name} can't be a faction's name")
    }

    if sheet.find_name(names, name) is not none { fail header.refusal("{name} is named twice") }
    names.push(name)
  }

  names
}

fn read_rates(rows: [Row], names: [Text]) -> List<List<Rate>> {
  require names.size > 0
  claim if succeeds { is_square(result) }
  claim if succeeds and are_distinct(names) { are_rates_in(result, rows, names) }

  ordered = in_header_order(rows, names)
  var rates = List<List<Rate>>()
  for faction, row in ordered {
    invariant rates.size == faction
    invariant every done, against in rates {
      against.size == names.size and gives_rates(ordered[done], against, done)
    }

    rates.push(read_row(row, names, faction))
  }

  rates
}

fn in_header_order(rows: [Row], names: [Text]) -> List<Row> {
  claim if succeeds {
    result.size == names.size
      and (every faction, row in result { rows.has(row) and row.is_for(names[faction]) })
      and every row in rows { result.has(row) }
  }

  var by_faction = Map<Size, Row>()
  for at, row in rows {
    invariant every faction, known in by_faction {
      faction < names.size and rows.has(known) and known.is_for(names[faction])
    }

    invariant every done in rows[..at] {
      any _, known in by_faction { known == done }
    }

    name = row.name(0)
    faction = sheet.find_name(names, name) else fail row.refusal("{name} isn't in the header")
    if by_faction.has(faction) { fail row.refusal("{name} already has a row") }
    by_faction[faction] = row
  }

  var ordered = List<Row>()
  for faction, name in names {
    ordered.push(by_faction.get(faction) else fail sheet.refusal("{name} has no row"))
  }

  ordered
}

fn read_row(row: Row, names: [Text], faction: Size) -> List<Rate> {
  claim if succeeds {
    result.size == names.size and (names.size == 0 or gives_rates(row, result, faction))
  }

  var against = List<Rate>()
  for opponent in 0..names.size { against.push(read_rate(row, names, faction, opponent)) }
  against
}

fn read_rate(row: Row, names: [Text], faction: Size, opponent: Size) -> Rate {
  claim if succeeds {
    opponent + 1 < row.cells.size
      and gives_rate(row.cells[opponent + 1], result, faction == opponent)
  }

  cell = row.cells[opponent + 1]
  if faction == opponent and (cell == "" or cell == "-") { return even }
  if sheet.read_points(cell) is some(points) and Rate.of(points) is some(rate) { return rate }

  fail row.refusal(
    "{names[faction]} against {names[opponent]}: expected a win rate from 0 to 100, "
      + "with at most 15 decimal places, but found \"{cell}\""
  )
}

// Describes every matchup that doesn't add up, so that they can all be mended at once.
fn wrong_sums(names: [Text], rates: [List<Rate>]) -> List<Text> {
  proved require is_square(rates) and names.size == rates.size
  claim result.is_empty() == is_consistent(rates)

  var problems = List<Text>()
  for a, name in names {
    if rates[a][a] != even {
      problems.push("{name} against itself must be 50%, but is {points_text(rates[a][a])}%")
    }

    for b in a + 1..names.size {
      invariant problems.is_empty() == add_up_before(rates, a, b)

      (rate, opposing) = (rates[a][b], rates[b][a])
      if add_up(rate, opposing) { continue }
      problems.push(
        "{name} against {names[b]} ({points_text(rate)}%) and {names[b]} against {name} "
          + "({points_text(opposing)}%) add up to {points_text(rate + opposing)}%, not 100%"
      )
    }
  }

  problems
}

// Every matchup adds up that comes before this one, going along the rows from the diagonal.
spec fn add_up_before(rates: [List<Rate>], faction: Int, opponent: Int) -> Bool {
  is_square(rates) and every a in 0..rates.size {
    every b in a..rates.size {
      if a < faction or (a == faction and b < opponent) { rates[a][b] + rates[b][a] == 100 }
    }
  }
}

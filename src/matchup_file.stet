// Reads the matchup table: a header that names the factions, and then a row of win rates for each.
import ./matchups { Matchups, Rate, add_up, even, points_text }
import ./sheet { Refusal, Row }

// The names are in the header's order, as the factions of `matchups` are.
pub data Game { names: List<Text>, matchups: Matchups } where names.size == matchups.size()

pub fn read(text: Str) -> Game {
  (header, rows) = sheet.read(text)
  names = read_names(header)
  var rates = List<List<Rate>>()
  for faction, row in in_header_order(rows, names) {
    var against = List<Rate>()
    for opponent in 0..names.size { against.push(read_rate(row, names, faction, opponent)) }
    rates.push(against)
  }

  matchups = Matchups.of(rates) else fail Refusal { problems: wrong_sums(names, rates) }
  Game { names, matchups }
}

// The header's first cell is only a label.
fn read_names(header: Row) -> List<Text> {
  var names = List<Text>()
  for column in 1..header.cells.size {
    name = header.name(column)
    if name == sheet.everyone { fail header.refusal("{name} can't be a faction's name") }
    if sheet.find_name(names, name) is not none { fail header.refusal("{name} is named twice") }
    names.push(name)
  }

  if names.is_empty() {
    fail header.refusal("expected the factions' names, separated by commas")
  }

  names
}

fn in_header_order(rows: [Row], names: [Text]) -> List<Row> {
  var by_faction = Map<Size, Row>()
  for row in rows {
    name = row.name(0)
    faction = sheet.find_name(names, name) else fail row.refusal("{name} isn't in the header")
    if by_faction.has(faction) { fail row.refusal("{name} already has a row") }
    by_faction[faction] = row
  }

  var ordered = List<Row>()
  for faction, name in names {
    ordered.push(by_faction.get(faction) else fail sheet.refusal("{name} has no row"))
  }

  ordered
}

fn read_rate(row: Row, names: [Text], faction: Size, opponent: Size) -> Rate {
  cell = row.cells[opponent + 1]
  if faction == opponent and (cell == "" or cell == "-") { return even }
  if sheet.read_points(cell) is some(points) and Rate.of(points) is some(rate) { return rate }

  fail row.refusal(
    "{names[faction]} against {names[opponent]}: expected a win rate from 0 to 100, "
      + "with at most 15 decimal places, but found \"{cell}\""
  )
}

// Describes every matchup that doesn't add up, so that they can all be mended at once.
fn wrong_sums(names: [Text], rates: [List<Rate>]) -> List<Text> {
  var problems = List<Text>()
  for a, name in names {
    if rates[a][a] != even {
      problems.push("{name} against itself must be 50%, but is {points_text(rates[a][a])}%")
    }

    for b in a + 1..names.size {
      (rate, opposing) = (rates[a][b], rates[b][a])
      if add_up(rate, opposing) { continue }
      problems.push(
        "{name} against {names[b]} ({points_text(rate)}%) and {names[b]} against {name} "
          + "({points_text(opposing)}%) add up to {points_text(rate + opposing)}%, not 100%"
      )
    }
  }

  problems
}

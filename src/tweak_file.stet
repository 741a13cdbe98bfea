// Reads the list of tweaks, which has a row for each effect. Rows that share a name are one tweak.
import ./matchup_file { Game }
import ./matchups { points_text }
import ./sheet { Row }
import ./tweaks { Change, Effect, OutOfRange, Tweak }

const columns: List<Text> = ["tweak", "faction", "opponent", "change"]

pub fn read(text: Str, game: Game) -> List<Tweak> {
  (header, rows) = sheet.read(text)
  if header.cells.map(cell => cell.lower_ascii()) != columns {
    fail header.refusal("expected the header {columns.join(",")}")
  }

  var listed = List<Tweak>()
  for row in rows {
    (name, effect) = (row.name(0), read_effect(row, game.names))
    if sheet.find_name(listed.map(tweak => tweak.name), name) is some(at) {
      if listed[at].effects.any(earlier => is_repeat(earlier, effect)) {
        fail row.refusal("{name} already has a change for {row.cells[1]} against {row.cells[2]}")
      }

      listed[at].effects.push(effect)
    } else {
      listed.push(Tweak { name, effects: [effect] })
    }
  }

  for tweak in listed {
    _ = tweaks.apply(game.matchups, tweak.effects) catch excess {
      fail sheet.refusal("with {tweak.name}, {describe(excess, game.names)}")
    }
  }

  listed
}

fn read_effect(row: Row, names: [Text]) -> Effect {
  faction = read_faction(row, 1, names)
  opponent: Size? = if row.cells[2] == sheet.everyone { none } else { read_faction(row, 2, names) }
  if opponent == faction {
    fail row.refusal("{names[faction]} against itself is always 50%")
  }

  cell = row.cells[3]
  if sheet.read_points(cell) is some(points) and Change.of(points) is some(change) {
    return Effect { faction, opponent, change }
  }

  fail row.refusal(
    "expected a change from -100 to 100, with at most 15 decimal places, but found \"{cell}\""
  )
}

fn read_faction(row: Row, column: Size, names: [Text]) -> Size {
  name = row.name(column)
  sheet.find_name(names, name) else fail row.refusal("{name} isn't in the matchup table")
}

// The table gives each matchup from both sides, so a designer may do the same here. Adding those up
// would double the effect.
fn is_repeat(a: Effect, b: Effect) -> Bool {
  (a.faction == b.faction and a.opponent == b.opponent)
    or (a.opponent == b.faction and b.opponent == a.faction)
}

pub fn describe(excess: OutOfRange, names: [Text]) -> Text {
  "{names[excess.faction]} would win {points_text(excess.rate)}% against {names[excess.opponent]}"
}

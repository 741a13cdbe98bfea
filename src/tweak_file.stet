// Reads the list of tweaks, which has a row for each effect. Rows that share a name are one tweak.
import ./matchup_file { Game }
import ./sheet { Row, are_distinct, is_same_name }
import ./tweaks { Change, Effect, Tweak }

const columns: List<Text> = ["tweak", "faction", "opponent", "change"]

spec fn is_named(faction: Int, cell: Str, names: [Text]) -> Bool {
  0 <= faction < names.size and is_same_name(names[faction], cell)
}

// The row's cells are this effect's faction, opponent and change.
spec fn gives_effect(row: Row, effect: Effect, names: [Text]) -> Bool {
  row.cells.size >= 4
    and is_named(effect.faction, row.cells[1], names)
    and (effect.opponent is none) == (row.cells[2] == sheet.everyone)
    and (if effect.opponent is some(opponent) { is_named(opponent, row.cells[2], names) })
    and sheet.read_points(row.cells[3]) == effect.change
}

// The tweak has an effect for each row with its name, and no other.
spec fn has_own_rows(tweak: Tweak, rows: [Row], names: [Text]) -> Bool {
  own = rows.filter(row => row.is_for(tweak.name))
  own.size > 0
    and tweak.effects.size == own.size
    and every at, effect in tweak.effects { gives_effect(own[at], effect, names) }
}

// Every row is in just one tweak.
spec fn are_tweaks_in(listed: [Tweak], rows: [Row], names: [Text]) -> Bool {
  are_distinct(listed.map(tweak => tweak.name))
    and (every row in rows {
      any tweak in listed { row.is_for(tweak.name) }
    })
    and every tweak in listed { has_own_rows(tweak, rows, names) }
}

pub fn read(text: Str, game: Game) -> List<Tweak> {
  claim if succeeds {
    sheet.read(text) returns (_, rows) and are_tweaks_in(result, rows, game.names)
  }

  (header, rows) = sheet.read(text)
  if header.cells.map(cell => cell.lower_ascii()) != columns {
    fail header.refusal("expected the header {columns.join(",")}")
  }

  listed = read_tweaks(rows, game.names)
  for tweak in listed {
    _ = tweaks.apply(game.matchups, tweak.effects) catch excess {
      fail sheet.refusal("with {tweak.name}, {excess.describe(game.names)}")
    }
  }

  listed
}

fn read_tweaks(rows: [Row], names: [Text]) -> List<Tweak> {
  claim if succeeds { are_tweaks_in(result, rows, names) }

  var listed = List<Tweak>()
  for done, row in rows {
    invariant are_distinct(listed.map(tweak => tweak.name))
    invariant every earlier in rows[..done] {
      any tweak in listed { earlier.is_for(tweak.name) }
    }

    invariant every tweak in listed { has_own_rows(tweak, rows[..done], names) }

    (name, effect) = (row.name(0), read_effect(row, names))
    spec before = listed
    if sheet.find_name(listed.map(tweak => tweak.name), name) is some(at) {
      if listed[at].effects.any(earlier => is_repeat(earlier, effect)) {
        fail row.refusal("{name} already has a change for {row.cells[1]} against {row.cells[2]}")
      }

      listed[at].effects.push(effect)
    } else {
      listed.push(Tweak { name, effects: [effect] })
      proof first_row_starts_tweak(listed[before.size], rows[..done], row, names)
    }

    prove every at, tweak in before { has_own_rows(listed[at], rows[..done] + [row], names) } by {
      row_extends_own_tweak(tweak, listed[at], rows[..done], row, effect, names)
    }

    prove rows[..done + 1] == rows[..done] + [row]
  }

  listed
}

fn read_effect(row: Row, names: [Text]) -> Effect {
  claim if succeeds { gives_effect(row, result, names) }

  faction = read_faction(row, 1, names)
  opponent: Size? = if row.cells[2] == sheet.everyone { none } else { read_faction(row, 2, names) }
  if opponent == faction {
    fail row.refusal("{names[faction]} against itself is always 50%")
  }

  cell = row.cells[3]
  if sheet.read_points(cell) is some(points) and Change.of(points) is some(change) {
    return Effect { faction, opponent, change }
  }

  fail row.refusal(
    "expected a change from -100 to 100, with at most 15 decimal places, but found \"{cell}\""
  )
}

fn read_faction(row: Row, column: Size, names: [Text]) -> Size {
  claim if succeeds { is_named(result, row.cells[column], names) }

  name = row.name(column)
  sheet.find_name(names, name) else fail row.refusal("{name} isn't in the matchup table")
}

// The table gives each matchup from both sides, so a designer may do the same here. Adding those up
// would double the effect.
fn is_repeat(a: Effect, b: Effect) -> Bool {
  (a.faction == b.faction and a.opponent == b.opponent)
    or (a.opponent == b.faction and b.opponent == a.faction)
}

proof fn first_row_starts_tweak(tweak: Tweak, rows: [Row], row: Row, names: [Text]) {
  require row.is_for(tweak.name) and every earlier in rows { not earlier.is_for(tweak.name) }
  require tweak.effects.size == 1 and gives_effect(row, tweak.effects[0], names)
  claim has_own_rows(tweak, rows + [row], names)
}

proof fn row_extends_own_tweak(
  before: Tweak,
  after: Tweak,
  rows: [Row],
  row: Row,
  effect: Effect,
  names: [Text],
) {
  require has_own_rows(before, rows, names) and gives_effect(row, effect, names)
  require after.name == before.name
  require after.effects
    == if row.is_for(before.name) { before.effects + [effect] } else { before.effects }
  claim has_own_rows(after, rows + [row], names)
}

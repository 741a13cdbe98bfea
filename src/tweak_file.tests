import ./samples { read_game }

fn game() -> Game { read_game(",A,B,C\nA,,60,40\nB,40,,95\nC,60,5,\n") }

fn problems_in(rows: Str) -> List<Text> {
  _ = samples.read_tweaks(game(), rows) catch refusal { return refusal.problems }
  []
}

test "rows that share a name are one tweak, wherever they are" {
  expect read("Tweak,Faction,Opponent,Change\nUp,a,*,+2\nDown,B,C,-1.5%\nUP,A,B,1\n", game()) == [
    Tweak {
      name: "Up",
      effects: [
        Effect { faction: 0, opponent: none, change: 2 },
        Effect { faction: 0, opponent: 1, change: 1 },
      ],
    },
    Tweak { name: "Down", effects: [Effect { faction: 1, opponent: 2, change: -1.5 }] },
  ]
}

test "a no-break space in one row's name doesn't split a tweak in two" {
  listed = samples.read_tweaks(game(), "New points,A,B,1\nNew\u{a0}points,B,C,2\n")
  expect listed.map(tweak => (tweak.name, tweak.effects.size)) == [("New points", 2)]
}

test "a file without its header is refused, so that its first tweak isn't lost" {
  _ = read("Up,A,B,1\n", game()) catch refusal {
    expect refusal.problems == ["line 1: expected the header tweak,faction,opponent,change"]
    return
  }

  panic("the file was accepted")
}

expect problems_in("") == []
expect problems_in("T,B,C,5\nU,C,B,-5") == []
expect problems_in("T,B,*,5.5") == ["with T, B would win 100.5% against C"]
expect problems_in("T,A,B,3\nT,B,A,-3") == ["line 3: T already has a change for B against A"]
expect problems_in("T,A,*,3\nT,A,*,3") == ["line 3: T already has a change for A against *"]
expect problems_in("T,A,a,1") == ["line 2: A against itself is always 50%"]
expect problems_in("T,A,Z,1") == ["line 2: Z isn't in the matchup table"]
expect problems_in("T,A,,1") == ["line 2: the name in column 3 is empty"]

expect problems_in("T,A,B,101") == [
  "line 2: expected a change from -100 to 100, with at most 15 decimal places, but found \"101\"",
]

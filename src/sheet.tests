// The claims about both files take a cell's number from here.
test read_points {
  "55"                   => 55
  "52.5 %"               => 52.5
  "+.5%"                 => 0.5
  "-3"                   => -3
  "5e1"                  => 50
  "0.000000000000001"    => 0.000000000000001
  "50.00000000000000000" => 50
  "0.0000000000000001"   => none
  "55%%"                 => none
  "%"                    => none
  "52,5"                 => none
}

// They take which names match from here.
test "names match in any case and either spelling of an accent, but not without it" {
  names: List<Text> = ["Elite", "Élite"]
  expect find_name(names, "ELITE") == 0
  expect find_name(names, "e\u{301}lite") == 1
  expect find_name(names, "Elites") is none
}

// What pasting from a document or a chat leaves in a name, and a reader can't see.
table Gap     | text: Str {
  plain       | " "
  doubled     | "  "
  no_break    | "\u{a0}"
  thin        | "\u{2009}"
  ideographic | "\u{3000}"
}

table Hidden       | text: Str {
  nothing          | ""
  zero_width_space | "\u{200b}"
  soft_hyphen      | "\u{ad}"
  word_joiner      | "\u{2060}"
  byte_order_mark  | "\u{feff}"
  emoji_style      | "\u{fe0f}"
}

// Writes three letters, with a gap after each of the first `gaps`.
fn pasted(letters: Str, gaps: Size, noise: [(Hidden, Gap, Hidden); 3]) -> Text {
  var name = ""
  for at, (before, gap, after) in noise {
    name += "{before.text}{letters[at..at + 1]}{after.text}"
    if at < gaps { name += gap.text }
  }

  name
}

test "names match just when a reader sees the same words" (
  noise: [(Hidden, Gap, Hidden); 3],
  other_noise: [(Hidden, Gap, Hidden); 3],
) {
  (letters, gaps) = (each("abc", "abd"), each(0..=2))
  found = find_name([pasted("abc", 1, noise)], pasted(letters, gaps, other_noise))
  expect (found is not none) == (letters == "abc" and gaps == 1)
}

fn problems_in(text: Str) -> List<Text> {
  _ = read(text) catch refusal { return refusal.problems }
  []
}

test "a table with semicolons and decimal commas is told to use commas" {
  expect problems_in("Faction;A;B\nA;-;60,5\nB;39,5;-\n")
    == ["line 1: expected a header with commas between its cells"]
}

test "a header that has no commas is blamed, whatever the rows hold" (rows: List<List<u8>>) {
  separator = each(";", "\t", "|", " ")
  lines = rows.map(row => row.map(number => "{number / 10},{number % 10}").join(separator))
  expect problems_in("tweak{separator}faction\n" + lines.join("\n"))
    == ["line 1: expected a header with commas between its cells"]
}

const marks_text =
  "\u{61c}\u{200e}\u{200f}\u{202a}\u{202b}\u{202c}\u{202d}\u{202e}\u{2066}\u{2067}\u{2068}\u{2069}"

test "a file reads the same wherever it has direction marks" (more: List<(u8, u8)>) {
  // Either file may have a byte-order mark, quotes, spaces, a blank row and CR LF.
  text = "\u{feff}\"F\", \"A \"\"B\"\"\" ,*\r\n\r\n, ,\r\nC d, -5.5 % ,-\r\n"
  (marks, plain) = (marks_text.char_list(), text.char_list())
  var pieces = plain.map(char => "{char}") + [""]
  for (at, mark) in more {
    edit piece = pieces[Int(at) % (plain.size + 1)]
    piece = "{marks[Int(mark) % marks.size]}{piece}"
  }

  expect read(pieces.join("")) == read(text)
}

test "in a name, just the direction marks are dropped, and the controls refused" {
  for code in 0..0x2100 {
    char = Char.of(u32(code)) else panic("it's below the surrogates")
    if char == '"' { continue }
    (header, _) = read("F,\"A{char}B\"\n")
    name = header.name(1) catch _ { "refused" }
    is_control = code < 0x20 or 0x7f <= code <= 0x9f or code == 0x2028 or code == 0x2029
    kept = if marks_text.contains("{char}") { "AB" } else { "A{char}B" }
    expect name == if is_control { "refused" } else { kept }
  }
}

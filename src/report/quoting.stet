// Writes lists of names, with quotes around any name that could be misread there.
import ../matchup_file { Game }
import ../mixes { Mix }
import ../ranking { Choice }
import ../sheet
import ../tweaks { Tweak }

pub spec fn names_choice(text: [u8], choice: Choice, listed: [Tweak]) -> Bool {
  if not ranking.is_choice(choice, listed.size) { return false }
  first = list_item(listed[choice[0]].name, " + ")
  if choice.size == 1 { return text == first }
  text == first + " + " + list_item(listed[choice[1]].name, " + ")
}

// Writes "Faster hatching" or "Faster hatching + Golem wards".
pub fn choice_text(listed: [Tweak], choice: Choice) -> Text {
  claim if ranking.is_choice(choice, listed.size) { names_choice(result, choice, listed) }

  choice.map(at => list_item(listed[at].name, " + ")).join(" + ")
}

// Lists the factions that the mix plays and the other doesn't.
pub fn names_only_in(game: Game, mix: Mix, other: Mix) -> Text {
  factions = mix.played().filter(faction => not other.plays(faction))
  if factions.is_empty() { return "-" }
  factions.map(faction => list_item(game.names[faction], ", ")).join(", ")
}

// Quotes a name as CSV does, if a list with this separator could be misread as more names or none.
fn list_item(name: Str, separator: Str) -> Text {
  claim result == name or result == "\"" + name.replace("\"", "\"\"") + "\""

  seen = sheet.name_key(name)
  is_confusing = seen == "-" or seen.starts_with("\"") or " {seen} ".contains(separator)
  if is_confusing { "\"" + name.replace("\"", "\"\"") + "\"" } else { name }
}

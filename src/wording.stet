// Names and small pieces of English for any module that writes to the player.
import unicode/wrapping
import ./diatoms { Diatom }
import ./ornaments { Ornament }

const line_width = 78.0

pub table name(who: Diatom) -> Str {
  :you     => "you"
  :pillbox => "Old Pillbox"
  :needle  => "Needle"
  :ribbon  => "Ribbon"
  :moon    => "Little Moon"
}

pub fn ornament_name(ornament: Ornament) -> Text {
  "{ornament.shape.name} of {ornament.stuff.name}"
}

// Joins items as in "a, b and c".
pub fn listed(items: [Text]) -> Text {
  if items.size < 2 { return items.join("") }
  "{items[..items.size - 1].join(", ")} and {items[items.size - 1]}"
}

pub fn names(diatoms: [Diatom]) -> Text { listed(diatoms.map(who => Text(name(who)))) }

pub fn inventory(worn: [Ornament]) -> Text {
  listed(worn.map(ornament => "a {ornament_name(ornament)}"))
}

pub fn capitalized(sentence: Str) -> Text {
  first = sentence.first_bytes(1)
  "{first.upper_ascii()}{sentence[first.size..]}"
}

// Wraps prose to fit a terminal, and keeps the line breaks that it already has.
pub fn wrapped(prose: Str) -> Text {
  wrapping.at_spaces(prose, line_width, word => F64(word.char_count())).join("\n")
}

expect names([:needle]) == "Needle"
expect capitalized(names([:you, :needle, :moon])) == "You, Needle and Little Moon"
expect wrapped("glass ".repeat(14) + "\n\noil") == "{"glass ".repeat(12)}glass\nglass\n\noil"

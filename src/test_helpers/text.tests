// Writes what a player would type, and reads what the game prints.
import ../purse { Move }

// The line that makes this move, without its line end.
pub fn typed(move: Move) -> Text { "{move.bid} {move.trick?.name else ""}" }

// The words with one space between them, so that wrapping and columns don't matter.
pub fn squeezed(text: Str) -> Text { text.words().list().join(" ") }

pub fn lines_starting(text: Str, start: Str) -> List<Text> {
  text.lines().filter(line => line.starts_with(start)).map(line => Text(line))
}

// The purses in each seabed chart.
pub fn purses_told(text: Str) -> List<List<Int>> {
  lines_starting(text, "purse  ").map(line => line.words().filter_map(word => word.to_int()))
}

pub fn ornaments_told(text: Str) -> List<Text> {
  lines_starting(text, "Here is a ").map(line => Text(line.cut(',').0))
}

// Writes what a player would type, and evens out what the game prints.
import ../purse { Move }

// The line that makes this move, without its line end.
pub fn typed(move: Move) -> Text { "{move.bid} {move.trick?.name else ""}" }

// The words with one space between them, so that wrapping and columns don't matter.
pub fn squeezed(text: Str) -> Text { text.words().list().join(" ") }

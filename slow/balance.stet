// Checks the game's balance, with every fixed bid from 1 to 60.
import /tools/balance/figures

fn main() -> u8 {
  if figures.measure(List.filled_by(60, at => at + 1)) { 0 } else { 1 }
}

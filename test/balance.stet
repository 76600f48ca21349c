// Checks the game's balance, with just the likeliest fixed bids. slow/balance.stet tries them all.
import /tools/balance/figures

fn main() -> u8 {
  if figures.measure([14, 15, 16, 17]) { 0 } else { 1 }
}

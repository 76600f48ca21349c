// Chooses a seed when the player hasn't.

// A fresh seed is kept short enough to type.
const fresh_seeds = 1_000_000

pub fn fresh() -> Int { Random.below(fresh_seeds) }

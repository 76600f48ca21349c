// How many falls a season has, and how they're numbered.

pub const fall_count = 5

// Which of a season's falls, counting from 0.
pub type FallIndex = Int where 0 <= it < fall_count

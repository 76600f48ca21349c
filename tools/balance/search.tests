test "a nudge that bids nothing loses to its opposite" {
  // From a bid of 8 for anything, these go to 16 and to a pass.
  var rows = [[0; cue_count]; 8]
  for edit row in rows { row[0] = 800 }
  rules = Rules { rows }
  expect gain(rules, rules, :blind, 0, 100) > 0
}

test "a step is rounded to the nearest hundredth, and its opposite undoes it" (number: u16) {
  start = first_guess()
  expect moved(start, nudge(number), 1, 3) == start
  expect moved(start, nudge(number), 2, 3) != start
  expect moved(moved(start, nudge(number), 2, 3), nudge(number), -1, 1) == start
}

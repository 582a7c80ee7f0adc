// Each try's Entry is its place in the list.
fn best_place(counts: [Int]) -> Int? {
  tries =
    List.filled_by(counts.size, i => Try { aim: Aim { spot: i, tilt: 0 }, cups_lit: counts[i] })
  best_of(tries)?.aim.spot
}

test "the best try lit the most cups, and is the latest of those" {
  expect best_place([5, 6, 3]) == 1 and best_place([2, 1, 2, 0]) == 2
}

test "there's no best try until one has lit a cup" {
  expect best_place([]) is none and best_place([0, 0]) is none and best_place([0, 1, 0]) == 1
}

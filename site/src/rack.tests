import random

test "a thrown height goes to the back, and the next one comes forward" {
  var rack = Rack([5, 4, 3, 2, 9, 8, 7, 6])
  rack.spend(4)
  expect rack.choices() == [5, 3, 2]
  expect rack.queue == [5, 3, 2, 9, 8, 7, 6, 4]
}

test "widening adds one choice at a time, until there are no more" {
  var rack = Rack([5, 4, 3, 2, 9, 8, 7, 6])
  rack.widen()
  expect rack.choices() == [5, 4, 3, 2]
  for _ in 0..9 { rack.widen() }
  expect rack.choices() == [5, 4, 3, 2, 9, 8, 7, 6]
}

test "a rack starts with two passes, and always has each height once" (seed: u32, picks: List<u8>) {
  var rng = random.new(seed)
  var rack = Rack.shuffled(edit rng)
  expect rack.choices().map(height => height % 2) == [1, 0, 1]
  for pick in picks {
    if rack.choices().get(pick % 9) is some(height) { rack.spend(height) } else { rack.widen() }
  }

  expect rack.queue.sorted() == [2, 3, 4, 5, 6, 7, 8, 9]
}

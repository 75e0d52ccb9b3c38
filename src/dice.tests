import random

test "the dice go on from any point as the library's generator does" (draws: u16, limit: u32) {
  var rng = random.new(0), dice = Dice.after(draws)
  for _ in 0..draws { _ = rng.next() }
  for _ in 0..5 {
    expect Int(dice.below(u64(limit) + 1)) == rng.below(Int(limit) + 1)
  }
}

test "a number that would be biased is drawn again, and counted" {
  limit = 3 << 61
  var rng = random.new(0), dice = Dice.after(0)
  for _ in 0..100 { expect Int(dice.below(u64(limit))) == rng.below(limit) }
  expect dice.redraws > 0
  var later = Dice.after(100 + dice.redraws)
  expect later.next() == rng.next()
}

test "a long jump lands where steps would" {
  var dice = Dice.after((1 << 40) - 3), further = Dice.after(1 << 40)
  for _ in 0..3 { _ = dice.next() }
  expect dice.next() == further.next()
}

import ./samples { load }

test "moisture is averaged by weight, and rounded up" {
  expect moisture([load("a", 300, 12), load("b", 100, 20)]) == 14
  expect moisture([load("a", 99_999, 14), load("b", 1, 14.01)]) == 14.01
}

test "damage is averaged by weight, and rounded up" {
  expect damage([load("a", 300, damage: 1), load("b", 100, damage: 5)]) == 2
  expect damage([load("a", 99_999), load("b", 1, damage: 0.01)]) == 0.01
  expect damage([load("a", 100_000, damage: 100)]) == 100
}

test "the bottom of a stack may end partway through a layer" {
  stack = [load("a", 10), load("b", 20)]
  expect bottom(stack, 0) == []
  expect bottom(stack, 10) == [load("a", 10)]
  expect bottom(stack, 11) == [load("a", 10), load("b", 1)]
  expect bottom(stack, 31) == stack
}

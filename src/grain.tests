import ./samples { load }

test "moisture is averaged by weight, and rounded up" {
  expect moisture([load("a", 300, 12), load("b", 100, 20)]) == 14
  expect moisture([load("a", 99_999, 14), load("b", 1, 14.01)]) == 14.01
}

test "the bottom of a stack may end partway through a layer" {
  stack = [load("a", 10), load("b", 20)]
  expect bottom(stack, 0) == []
  expect bottom(stack, 10) == [load("a", 10)]
  expect bottom(stack, 11) == [load("a", 10), load("b", 1)]
  expect bottom(stack, 31) == stack
}

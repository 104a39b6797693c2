import ./samples { load }

test "grain leaves in the order that it came in" {
  var bin = Bin(100)
  for layer in [load("a", 10), load("a", 5), load("b", 20), load("a", 1)] { bin.pour(layer) }
  expect bin.layers == [load("a", 15), load("b", 20), load("a", 1)]
  expect bin.room() == 64

  expect bin.draw(14) == load("a", 14)
  expect bin.draw(1) == load("a", 1)
  expect bin.draw(2) == load("b", 2)
  expect bin.layers == [load("b", 18), load("a", 1)]
}

test "a bin takes another crop only once its last kilogram has left" {
  var bin = Bin(100)
  bin.pour(load("a", 2))
  _ = bin.draw(1)
  expect bin.accepts("corn") and not bin.accepts("wheat")
  _ = bin.draw(1)
  expect bin.accepts("wheat")
}

test "a bin takes its own crop up to the last kilogram, and no other" {
  var bin = Bin(100)
  bin.pour(load("a", 99))
  expect bin.can_take(load("b", 1)) and not bin.can_take(load("b", 2))
  expect not bin.can_take(load("b", 1, crop: "oats"))
}

import random
import ./grain { Percent, moisture, weight }
import ./samples { SmallBins, load, stock_of, uneven_stock }

// Loads a truck, and returns each setting of the gates and what passed in each second.
fn load_truck(draws: List<Draw>) -> (List<List<Portion>>, List<List<Portion>>) {
  layers = blend.all_layers(draws)
  order = Order { crop: "corn", kg: weight(layers), moisture: moisture(layers) }
  var loading = Loading.start("truck", order, draws) else panic("the draws fill the order")
  var settings = List<List<Portion>>(), seconds = List<List<Portion>>()
  while not loading.is_done() {
    if loading.adjust_gates() is some(setting) { settings.push(setting) }
    passed = loading.run_one_second()
    expect 1 <= passed.sum(it => it.layer.kg) <= 100
    seconds.push(passed)
  }

  (settings, seconds)
}

fn weights(portions: [Portion]) -> List<Int> { portions.map(it => Int(it.layer.kg)) }

test "when a wetter layer emerges, its gate closes down and the stream stays even" {
  (settings, seconds) = load_truck([
    Draw { bin: 1, layers: [load("dry", 4_000, 12)] },
    Draw { bin: 2, layers: [load("damp", 1_000, 16), load("wet", 1_000, 20)] },
  ])
  expect settings.map(it => weights(it)) == [[1_000, 1_000], [3_000, 1_000]]
  expect weights(seconds[19]) == [50, 50] and weights(seconds[20]) == [75, 25]
  expect seconds.all(passed => moisture(passed.map(it => it.layer)) == 14)
}

test "when only wet grain is at the gates, the later layers make up for it" {
  (settings, _) = load_truck([
    Draw { bin: 1, layers: [load("a", 500, 18), load("b", 1_500, 12)] },
    Draw { bin: 2, layers: [load("c", 1_000, 16), load("d", 1_000, 13)] },
  ])
  expect settings.map(setting => "{moisture(setting.map(it => it.layer))}")
    == ["17.00", "13.00", "13.00"]
}

test "draws that don't fill the order aren't loaded" {
  order = Order { crop: "corn", kg: 10, moisture: 14 }
  for layer in [load("a", 9), load("a", 11), load("a", 10, 14.01), load("a", 10, crop: "oats")] {
    expect Loading.start("truck", order, [Draw { bin: 1, layers: [layer] }]) is none
  }
}

test "a blend can't count the same bin twice" {
  draw = Draw { bin: 1, layers: [load("a", 5)] }
  expect Loading.start("truck", Order { crop: "corn", kg: 10, moisture: 14 }, [draw, draw]) is none
}

// Joins each run of the same grain into one layer.
fn joined(layers: [Layer]) -> List<Layer> {
  var stack = List<Layer>()
  for layer in layers {
    if stack.last()?.grain == layer.grain {
      stack[stack.size - 1].kg += layer.kg
    } else {
      stack.push(layer)
    }
  }

  stack
}

fn expect_loaded_as_planned(draws: List<Draw>) {
  (settings, seconds) = load_truck(draws)
  expect settings.size <= blend.all_layers(draws).size
  for record in [settings, seconds] {
    for draw in draws {
      passed = record.flat_map(portions => portions.filter(it => it.bin == draw.bin))
      expect joined(passed.map(it => it.layer)) == draw.layers
    }
  }
}

test "each gate passes just what was planned, in order, and as its settings said" (
  bins: SmallBins,
) {
  draws = stock_of(bins, scale: each(1, 37))
  if not blend.all_layers(draws).is_empty() { expect_loaded_as_planned(draws) }
}

test "a kilogram is metered beside 99,999, however close or far apart their moistures are" {
  moistures: List<Percent> = [0, 14, 14.01, 100]
  expect_loaded_as_planned([
    Draw { bin: 1, layers: [load("speck", 1, each(moistures))] },
    Draw { bin: 2, layers: [load("bulk", 99_999, each(moistures))] },
  ])
}

test "as many as 24 gates load a truck from very uneven layers" (seed: u32) {
  var rng = random.new(seed)
  expect_loaded_as_planned(uneven_stock(edit rng, each(24, 100_000)))
}

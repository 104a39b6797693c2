import random
import ./grain { Percent, moisture, weight }
import ./samples { SmallBins, load, stock_of, uneven_stock }

fn start_loading(draws: List<Draw>) -> Loading {
  layers = blend.all_layers(draws)
  order = Order { crop: "corn", kg: weight(layers), moisture: moisture(layers) }
  Loading.start("truck", order, draws) else panic("the draws fill the order")
}

// Loads a truck, and returns each setting of the gates and what passed in each second.
fn load_truck(draws: List<Draw>) -> (List<List<Portion>>, List<List<Portion>>) {
  var loading = start_loading(draws)
  var settings = List<List<Portion>>(), seconds = List<List<Portion>>()
  while not loading.is_done() {
    if loading.adjust_gates() is some(setting) { settings.push(setting) }
    passed = loading.run_one_second()
    expect 1 <= passed.sum(it => it.layer.kg) <= 100
    seconds.push(passed)
  }

  (settings, seconds)
}

fn weights(portions: [Portion]) -> List<Int> { portions.map(it => Int(it.layer.kg)) }

test "when a wetter layer emerges, its gate closes down and the stream stays even" {
  (settings, seconds) = load_truck([
    Draw { bin: 1, layers: [load("dry", 4_000, 12)] },
    Draw { bin: 2, layers: [load("damp", 1_000, 16), load("wet", 1_000, 20)] },
  ])
  expect settings.map(it => weights(it)) == [[1_000, 1_000], [3_000, 1_000]]
  expect weights(seconds[19]) == [50, 50] and weights(seconds[20]) == [75, 25]
  expect seconds.all(passed => moisture(passed.map(it => it.layer)) == 14)
}

test "when only wet grain is at the gates, the later layers make up for it" {
  (settings, _) = load_truck([
    Draw { bin: 1, layers: [load("a", 500, 18), load("b", 1_500, 12)] },
    Draw { bin: 2, layers: [load("c", 1_000, 16), load("d", 1_000, 13)] },
  ])
  expect settings.map(setting => "{moisture(setting.map(it => it.layer))}")
    == ["17.00", "13.00", "13.00"]
}

test "draws that don't fill the order aren't loaded" {
  order = Order { crop: "corn", kg: 10, moisture: 14 }
  for layer in [load("a", 9), load("a", 11), load("a", 10, 14.01), load("a", 10, crop: "oats")] {
    expect Loading.start("truck", order, [Draw { bin: 1, layers: [layer] }]) is none
  }
}

test "a blend can't count the same bin twice" {
  draw = Draw { bin: 1, layers: [load("a", 5)] }
  expect Loading.start("truck", Order { crop: "corn", kg: 10, moisture: 14 }, [draw, draw]) is none
}

// Joins each run of the same grain into one layer.
fn joined(layers: [Layer]) -> List<Layer> {
  var stack = List<Layer>()
  for layer in layers {
    if stack.last()?.grain == layer.grain {
      stack[stack.size - 1].kg += layer.kg
    } else {
      stack.push(layer)
    }
  }

  stack
}

fn expect_loaded_as_planned(draws: List<Draw>) {
  (settings, seconds) = load_truck(draws)
  expect settings.size <= blend.all_layers(draws).size
  for record in [settings, seconds] {
    for draw in draws {
      passed = record.flat_map(portions => portions.filter(it => it.bin == draw.bin))
      expect joined(passed.map(it => it.layer)) == draw.layers
    }
  }
}

test "each gate passes just what was planned, in order, and as its settings said" (
  bins: SmallBins,
) {
  draws = stock_of(bins, scale: each(1, 37))
  if not blend.all_layers(draws).is_empty() { expect_loaded_as_planned(draws) }
}

test "a kilogram is metered beside 99,999, however close or far apart their moistures are" {
  moistures: List<Percent> = [0, 14, 14.01, 100]
  expect_loaded_as_planned([
    Draw { bin: 1, layers: [load("speck", 1, each(moistures))] },
    Draw { bin: 2, layers: [load("bulk", 99_999, each(moistures))] },
  ])
}

test "as many as 24 gates load a truck from very uneven layers" (seed: u32) {
  var rng = random.new(seed)
  expect_loaded_as_planned(uneven_stock(edit rng, each(24, 100_000)))
}

// How much more water `part` has than it would at the average moisture of `whole`, in 0.1 g.
fn extra_water(part: [Layer], whole: [Layer]) -> Int {
  grain.water(part) - weight(part) * grain.water(whole) / weight(whole)
}

test "with wet and dry grain at the gates, the stream is the average of what's left" (
  bins: SmallBins,
) {
  var left = stock_of(bins, scale: 1_000)
  if blend.all_layers(left).is_empty() { return }

  (settings, _) = load_truck(left)
  for setting in settings {
    whole = blend.all_layers(left)
    extras = left
      .filter_map(draw => draw.layers.first())
      .map(it => extra_water([Layer { ..it, kg: 1 }], whole))
    if extras.any(extra => extra > 0) and extras.any(extra => extra < 0) {
      // Each gate's share may be rounded by half a kilogram.
      expect 2 * extra_water(setting.map(it => it.layer), whole).abs()
        <= extras.sum(extra => extra.abs() + 1) + 2
    }

    for portion in setting {
      _ = grain.take_from_bottom(edit left[portion.bin - 1].layers, portion.layer.kg)
    }
  }
}

test "the belt runs full until a setting's last second, and each gate keeps to its share of it" (
  bins: SmallBins,
) {
  draws = stock_of(bins, scale: 137)
  if blend.all_layers(draws).is_empty() { return }

  (settings, seconds) = load_truck(draws)
  var second = 0
  for setting in settings {
    var due = weights(setting)
    while due.sum() > 0 {
      (total, passed) = (due.sum(), seconds[second])
      expect weights(passed).sum() == min(total, 100)
      for gate, portion in setting {
        kg = weights(passed.filter(it => it.bin == portion.bin)).sum()
        expect (kg * total - due[gate] * min(total, 100)).abs() < total  // It's within a kilogram.
        due[gate] -= kg
      }

      second += 1
    }
  }

  expect second == seconds.size
}

// ## Cutting a loading short

// Returns what reached the truck.
fn Loading.run_for(edit self, seconds: Int) -> List<Layer> {
  var cargo = List<Layer>()
  for _ in 0..seconds {
    if @is_done() { break }
    _ = @adjust_gates()
    cargo += @run_one_second().map(it => it.layer)
  }

  cargo
}

test "a truck that rounding has put just over its limit needs only a little dry grain" {
  var loading = start_loading([
    Draw { bin: 1, layers: [load("dry", 20_000, 12)] },
    Draw { bin: 2, layers: [load("wet", 10_000, 18)] },
  ])
  expect loading.cut_short() is none
  expect loading.run_for(1).map(it => Int(it.kg)) == [66, 34]

  var shorter = loading.cut_short() else panic("the truck is too wet to leave")
  expect shorter.target.kg == 102 and shorter.share_of(1) == 2 and shorter.share_of(2) == 0
  expect not shorter.uses_gate(2)
  expect shorter.run_for(1) == [load("dry", 2, 12)] and shorter.is_done()
}

// Bin 1 has these weights and moistures, and each of the others has `count` layers of 1 kg at 15%.
fn beside_thin_layers(first: [(Kg, Percent)], other_bins: Int, count: Int) -> List<Draw> {
  layers = List.filled_by(first.size, i => load("d1-{i}", first[i].0, first[i].1))
  var draws: List<Draw> = [Draw { bin: 1, layers }]
  for bin in 2..2 + other_bins {
    draws.push(Draw { bin, layers: List.filled_by(count, i => load("d{bin}-{i}", 1, 15)) })
  }

  draws
}

// Cuts an order at 15% short after one second, when it has `first_kg` from bin 1 and a kilogram
// from each of the others. Returns the weight that it leaves with.
fn weight_if_cut_at(first_kg: Int, draws: List<Draw>) -> Int {
  var loading = start_loading(draws)
  var cargo = loading.run_for(1)
  expect loading.target.moisture == 15 and cargo[0].kg == first_kg
  expect cargo.size == draws.size and cargo[1..].all(layer => layer.kg == 1)

  var shorter = loading.cut_short() else panic("the truck is too wet to leave")
  cargo += shorter.run_for(2_000)
  expect weight(cargo) == shorter.target.kg and moisture(cargo) == 15
  weight(cargo)
}

test "with over a thousand layers to come, a truck that needs two tonnes takes just those" {
  first: List<(Kg, Percent)> = [
    (1_001, 16.01),
    (1_001, 13.99),
    (18, 15),
    (40_000, 16),
    (40_000, 14),
  ]
  expect weight_if_cut_at(98, beside_thin_layers(first, 2, 510)) == 2_004
}

test "with over a thousand layers to come, a truck that no steps would dry takes the least" {
  first: List<(Kg, Percent)> = [(1_005, 16), (1_005, 14), (40_000, 16), (40_000, 14)]
  expect weight_if_cut_at(98, beside_thin_layers(first, 2, 510)) == 2_012
}

test "with 23,000 layers to come, a truck takes no more than the lightest steps that will do" {
  first: List<(Kg, Percent)> = [
    (3_001, 16.01),
    (3_001, 13.99),
    (18, 15),
    (35_000, 16),
    (35_000, 14),
  ]
  expect 6_025 <= weight_if_cut_at(76, beside_thin_layers(first, 23, 1_000)) <= 6_039
}

test "whenever a loading is cut short, it ends within its limit, no later than the blend would be" (
  seed: u32,
) {
  var rng = random.new(seed)
  var loading = start_loading(uneven_stock(edit rng, 2_000))
  limit = loading.target.moisture
  var cargo = loading.run_for(1 + rng.below(20))
  expect (loading.cut_short() is none) == (moisture(cargo) <= limit)

  var shorter = loading.cut_short() else return
  topped_up = cargo + shorter.run_for(2_000)
  expect weight(topped_up) == shorter.target.kg and moisture(topped_up) <= limit
  while moisture(cargo) > limit { cargo += loading.run_for(1) }
  expect weight(topped_up) <= weight(cargo)
}

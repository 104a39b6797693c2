import random
import ./samples { load }

// Two bins with `count` layers of 3 kg between them, all at 10%.
fn thin_layers(count: Int) -> List<Draw> {
  layers = List.filled_by(count, i => load("d{i}", 3, 10))
  [Draw { bin: 1, layers: layers[..500] }, Draw { bin: 2, layers: layers[500..] }]
}

test "only over a tonne, from over a thousand layers, is rounded up to a step" {
  for (layer_count, needed, taken) in [
    (1_000, 1_001, 1_001),
    (1_001, 999, 999),
    (1_001, 1_001, 1_020),
    (1_001, 3_000, 3_000),
    (1_001, 3_001, 3_003),  // No number of whole steps is enough.
  ] {
    expect choose(thin_layers(layer_count), 14, 400 * needed).sum() == taken
  }
}

test "among thin wet layers under thin dry ones, a search by steps is close to the exact one" (
  seed: u32,
) {
  var rng = random.new(seed), rest = List<Draw>()
  for bin in 1..=4 {
    layers = List.filled_by(100, i => {
      units = rng.below(200) + (if i < 20 { 1_600 } else { 900 })
      load("d{bin}-{i}", 1 + rng.below(7), Hundredths.units(units))
    })

    rest.push(Draw { bin, layers })
  }

  excess = 50_000 + rng.below(10_000)
  stepped = search_by_steps(rest, 14, excess) else panic("the bins have enough dry grain")
  taken = List.filled_by(4, i => grain.bottom(rest[i].layers, stepped[i])).flat_map(it => it)
  expect weight(taken) == stepped.sum() and excess + grain.water(taken) <= 1_400 * weight(taken)

  // A step that's lost from the top of each bin, and rounding, leave no more than this to make up.
  exact = lightest_top_up(rest, 14, excess + 4 * 20 * 500 + 2_800, max_truckload)
  expect exact is some(shares) and stepped.sum() <= shares.sum()
}

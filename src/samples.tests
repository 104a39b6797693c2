// Grain for the other tests.
import random
import ./blend { Draw }
import ./grain { Crop, Grain, Hundredths, Kg, Layer, Percent, Ticket }

pub fn load(
  delivery: Ticket,
  kg: Kg,
  moisture: Percent = 14,
  crop: Crop = "corn",
  damage: Percent = 0,
) -> Layer {
  Layer { grain: Grain { delivery, crop, moisture, damage }, kg }
}

// Small bins with few moistures, so that generated cases often tie.
pub type Thickness = Int where 1 <= it <= 5
pub type Wetness = Int where 10 <= it <= 20
pub type SmallBin = List<(Thickness, Wetness)> where it.size <= 4
pub type SmallBins = List<SmallBin> where 1 <= it.size <= 4

pub fn percent(wetness: Wetness) -> Percent { Hundredths.units(100 * wetness) }

pub fn stock_of(bins: SmallBins, scale: Int = 1) -> List<Draw> {
  List.filled_by(bins.size, b => {
    layers = List.filled_by(bins[b].size, i => {
      load("d{b}-{i}", bins[b][i].0 * scale, percent(bins[b][i].1))
    })

    Draw { bin: b + 1, layers }
  })
}

// The weight and the water of every recipe that could be drawn.
pub fn every_recipe(bins: SmallBins) -> Set<(Int, Int)> {
  var recipes = Set.of([(0, 0)])
  for bin in bins {
    earlier = recipes.keys()
    var drawn_kg = 0, drawn_water = 0
    for (thickness, wetness) in bin {
      for _ in 0..thickness {
        drawn_kg += 1
        drawn_water += 100 * wetness
        for other in earlier { recipes.add((other.0 + drawn_kg, other.1 + drawn_water)) }
      }
    }
  }

  recipes
}

// Spreads `kg` over as many as 24 bins. A kilogram may lie beside nearly all the rest, and
// moistures may be 0.01 apart, or at the two ends of the scale.
pub fn uneven_stock(edit rng: random.Rng, kg: Int) -> List<Draw> {
  var stock = List.filled_by([24, 2, 3, 24][rng.below(4)], b => Draw { bin: b + 1, layers: [] })
  var kg_left = kg
  for later in reverse 0..min(kg, stock.size + rng.below(2 * stock.size)) {
    most = min(kg_left - later, 100_000)
    thickness = if later == 0 { most } else { [1, 1 + rng.below(most), most][rng.below(3)] }
    moisture = [0, 1_399, 1_400, 1_401, 10_000, rng.below(10_001)][rng.below(6)]
    edit layers = stock[later % stock.size].layers
    layer = load("d{later}", thickness, Hundredths.units(moisture))
    layers.insert(rng.below(layers.size + 1), layer)
    kg_left -= thickness
  }

  stock
}

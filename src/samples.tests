// Grain for the other tests.
import ./blend { Draw }
import ./grain { Crop, Grain, Hundredths, Kg, Layer, Percent, Ticket }

pub fn load(
  delivery: Ticket,
  kg: Kg,
  moisture: Percent = 14,
  crop: Crop = "corn",
  damage: Percent = 0,
) -> Layer {
  Layer { grain: Grain { delivery, crop, moisture, damage }, kg }
}

// Small bins with few moistures, so that generated cases often tie.
pub type Thickness = Int where 1 <= it <= 5
pub type Wetness = Int where 10 <= it <= 20
pub type SmallBin = List<(Thickness, Wetness)> where it.size <= 4
pub type SmallBins = List<SmallBin> where 1 <= it.size <= 4

pub fn percent(wetness: Wetness) -> Percent { Hundredths.units(100 * wetness) }

pub fn stock_of(bins: SmallBins, scale: Int = 1) -> List<Draw> {
  List.filled_by(bins.size, b => {
    layers = List.filled_by(bins[b].size, i => {
      load("d{b}-{i}", bins[b][i].0 * scale, percent(bins[b][i].1))
    })

    Draw { bin: b + 1, layers }
  })
}

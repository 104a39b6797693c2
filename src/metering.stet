// Decides how far to open each gate. The blend has already fixed what ends up on the truck, so this
// only affects how evenly it's mixed.
import ./blend { Draw, all_layers }
import ./grain { water, weight }

// Returns how many kilograms each gate should pass before the first of their layers runs out.
pub fn shares_until_next_layer(draws: [Draw]) -> List<Size> {
  openings = balanced_openings(draws)
  var duration = F64.infinity()
  for i, draw in draws {
    if draw.layers.first() is some(layer) { duration = min(duration, F64(layer.kg) / openings[i]) }
  }

  openings.map(opening => Size((opening * duration).round().to_int() else panic("a gate is open")))
}

// Each gate opens in proportion to what it has left to give. Then the wet gates are weighed against
// the dry ones, so that the stream has the average moisture of all that's left to load. If the
// layers at the gates are all on one side of that, later ones make up for it.
fn balanced_openings(draws: [Draw]) -> List<F64> {
  left = all_layers(draws)
  (kg_left, water_left) = (weight(left), water(left))

  // How much wetter than that average each gate's layer is, times `kg_left` to keep it exact.
  excesses = draws.map(draw => {
    layer = draw.layers.first() else return 0
    layer.grain.moisture.units * kg_left - water_left
  })

  var openings = draws.map(draw => F64(weight(draw.layers))), wet_pull = 0.0, dry_pull = 0.0
  for i, excess in excesses {
    pull = openings[i] * F64(excess.abs())
    if excess > 0 { wet_pull += pull } else { dry_pull += pull }
  }

  if wet_pull > 0.0 and dry_pull > 0.0 {
    for i, excess in excesses {
      if excess > 0 { openings[i] *= dry_pull / wet_pull }
    }
  }

  openings
}

// Scales the shares down to whole kilograms that add up to `max_kg`, unless they fit already.
pub fn scale_down(shares: [Size], max_kg: Size) -> List<Size> {
  total = shares.sum()
  if total <= max_kg { return shares }

  var parts = List<Size>(), carried = 0
  for share in shares {
    due = share * max_kg + carried
    parts.push(due / total)
    carried = due % total
  }

  parts
}

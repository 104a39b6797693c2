// Decides how far to open each gate. The blend has already fixed what ends up on the truck, so this
// only affects how evenly it's mixed.
import ./blend { Draw, all_layers, kg_drawn }
import ./grain { Kg, kg_in, max_truckload, water, weight }

// How far a gate is open, compared with the others. It's a whole number, so shares are exact.
type Opening = i128 where 0 <= it <= 1 << 64

// The time in which `kg` passes through a gate at that opening.
data Interval { kg: Kg, opening: Opening }

// Returns how many kilograms each gate should pass before the first of their layers runs out.
pub fn shares_until_next_layer(draws: [Draw]) -> List<Size> {
  proved require 1 <= kg_drawn(draws) <= max_truckload
  claim never panics

  // No share is more than the layer at its gate, and some gate finishes its layer.
  claim result.size == draws.size
  claim every i, share in result { share <= kg_at_gate(draws[i]) }
  claim any i, share in result { 0 < share == kg_at_gate(draws[i]) }

  openings = balanced_openings(draws)
  var shortest = Interval { kg: 1, opening: 0 }  // A shut gate takes forever.
  spec var first = 0
  for i, draw in draws {
    invariant every j in 0..i {
      shortest.kg * openings[j] <= kg_at_gate(draws[j]) * shortest.opening
    }

    invariant if shortest.opening == 0 {
      kg_drawn(draws[..i]) == 0
    } else {
      0 <= first < i
        and shortest.kg == kg_at_gate(draws[first])
        and shortest.opening == openings[first]
    }

    layer = draw.layers.first() else continue
    until_empty = Interval { kg: layer.kg, opening: openings[i] }
    if until_empty.is_shorter_than(shortest) {
      shortest = until_empty
      spec first = i
    }
  }

  openings.map(opening => shortest.kg_through(opening))
}

pub spec fn kg_at_gate(draw: Draw) -> Int {
  if draw.layers.size == 0 { 0 } else { draw.layers[0].kg }
}

fn Interval.is_shorter_than(self, other: Interval) -> Bool {
  @kg * other.opening < other.kg * @opening
}

// What another gate passes in this time, to the nearest kilogram.
fn Interval.kg_through(self, opening: Opening) -> Size {
  proved require @opening > 0 and @kg * opening <= max_truckload * @opening
  claim never panics

  Size((@kg * opening + @opening / 2) / @opening)
}

// Each gate opens in proportion to what it has left to give. Then the wet gates are weighed against
// the dry ones, so that the stream has the average moisture of all that's left to load. If the
// layers at the gates are all on one side of that, later ones make up for it.
fn balanced_openings(draws: [Draw]) -> List<Opening> {
  proved require kg_drawn(draws) <= max_truckload
  claim never panics
  claim result.size == draws.size
  claim every i, opening in result { (opening > 0) == (draws[i].layers.size > 0) }

  left = all_layers(draws)
  (kg_left, water_left) = (weight(left), water(left))
  prove 0 <= water_left <= 10_000 * kg_left

  // How much wetter than that average each gate's layer is, times `kg_left` to keep it exact.
  excesses = draws.map(draw => {
    layer = draw.layers.first() else return 0
    layer.grain.moisture.units * kg_left - water_left
  })

  prove every excess in excesses { -1_000_000_000 <= excess <= 1_000_000_000 }

  prove every draw in draws { 0 <= kg_in(draw.layers) <= max_truckload }
  var wet_pull = 0, dry_pull = 0
  for i, draw in draws {
    invariant wet_pull >= 0 and dry_pull >= 0
    invariant wet_pull + dry_pull <= 1_000_000_000 * kg_drawn(draws[..i])

    pull = weight(draw.layers) * excesses[i].abs()
    prove 0 <= pull <= 1_000_000_000 * kg_in(draw.layers)
    prove kg_drawn(draws[..i]) <= max_truckload
    if excesses[i] > 0 { wet_pull += pull } else { dry_pull += pull }
  }

  if wet_pull == 0 or dry_pull == 0 { (wet_pull, dry_pull) = (1, 1) }
  prove 1 <= wet_pull <= 100_000_000_000_000 and 1 <= dry_pull <= 100_000_000_000_000
  var openings = List<Opening>()
  for i, draw in draws {
    opposing_pull = if excesses[i] > 0 { dry_pull } else { wet_pull }
    openings.push(i128(weight(draw.layers)) * opposing_pull)
  }

  openings
}

// Scales the shares down to whole kilograms that add up to `max_kg`, unless they fit already.
pub fn scale_down(shares: [Size], max_kg: Kg) -> List<Size> {
  proved require shares.sum() <= max_truckload
  claim never panics
  claim result.size == shares.size and result.sum() == min(shares.sum(), max_kg)
  claim every i, part in result { part <= shares[i] }

  total = shares.sum()
  if total <= max_kg { return shares }

  var parts = List<Size>(), carried = 0
  for at, share in shares {
    invariant parts.size == at and every i, part in parts { part <= shares[i] }
    invariant 0 <= carried < total and parts.sum() * total + carried == max_kg * shares[..at].sum()

    due = share * max_kg + carried
    parts.push(due / total)
    carried = due % total
  }

  parts
}

// What it costs to work out an order's blend, and when that may run.
// README.md gives these rules, and NOTES.md the amounts of memory.
import cores
import runtime
import serving
import server/listener
import server/slots
import ./bins { BinId }
import ./blend { Draw, Order, TooWet }
import ./grain { Kg, Ticket, max_layer_bytes, weight }
import ./plant { database }
import ./proofs/recipes
import ./refusal { Refusal }

const max_quick_work = 25_000_000  // Kilograms times layers, which takes about a tenth of a second.
const max_slow_searches = 2
const max_wait_for_turn = 30s
const max_uncounted_bytes = 64 << 10  // A search this small never waits for memory.

// ## When an order may run

pub fn blend_to_quote(order: Order, chosen: [BinId]) -> List<Draw> {
  find_blend(order, () => database.state().stock_for(order, chosen))
}

pub fn blend_to_ship(shipment: Ticket, order: Order, chosen: [BinId]) -> List<Draw> {
  claim if succeeds { blend.fills(result, order) }

  find_blend(order, () => database.state().stock_to_ship(shipment, order, chosen))
}

// Slow searches take turns, so that they can't hold up the quick ones. A caller that's in line
// holds no copy of the stock, and its search starts from what the bins hold when its turn comes.
// An order with nothing to search for waits for no turn, no memory and no other thread.
inline fn find_blend(order: Order, read_stock: fn() -> List<Draw> fails Refusal) -> List<Draw> {
  (needs_turn, bytes) = {
    stock = read_stock()
    if not has_choice(stock, order) { return blend.plan(stock, order) }
    (not is_quick(stock, order), memory_needed(stock, order))
  }

  if room_for_orders() is some(room) and bytes > room { fail Refusal.no_memory }
  if not needs_turn { return with_room(bytes, () => search(read_stock(), order)) }

  slots.run_when_free(
    "slow searches",
    () => if listener.is_draining() { none } else { max_slow_searches },
    max_wait_for_turn,
    () => with_room(bytes, () => search(read_stock(), order)),
  ) else fail listener.EndReason.full
}

// Waits until the other searches have left enough memory for this one.
inline fn with_room<E>(bytes: Size, run: fn() -> List<Draw> fails E) -> List<Draw> {
  if bytes <= max_uncounted_bytes { return run() }
  room = room_for_orders() else return run()
  slots.run_when_free_by_size("searches", bytes, room, max_wait_for_turn, run)
    else fail listener.EndReason.full
}

// It runs on another thread, and outside any change.
fn search(stock: [Draw], order: Order) -> List<Draw> {
  proved require blend.is_stock_for(stock, order)
  claim if succeeds {
    blend.fills(result, order) and blend.are_drawn_from(result, stock)
  }

  // The search is given all of the stock, so a refusal means that no recipe would do.
  claim if fails Refusal(_) { blend.kg_drawn(stock) < order.kg }
  claim if fails TooWet(_) {
    not recipes.has_recipe(stock, order.kg, order.moisture.units)
  }

  cores.compute(() => blend.plan(stock, order)) else fail listener.EndReason.aborted
}

// The bytes that the orders being worked out may use between them, or none if there's no limit.
// Other requests' memory isn't taken off, so waiting for them wouldn't make this any more.
fn room_for_orders() -> Size? {
  limit = try runtime.read(:memory_limit)
  lasting = (try runtime.read(:memory_long_lived)) + (try runtime.read(:code_memory))
  max(serving.may_hold(lasting, limit), 0)
}

// ## What an order costs

const bytes_per_int = 8

// The search's table has an Int for each kilogram in each bin's row. Beside it is a queue, which
// may hold a candidate of two Ints for each kilogram, and have room for as many again.
const queue_ints_per_kg = 4

// The layers of the driest recipe and of the wettest are each held by bin, and again in one list.
const copies_of_drawn_layers = 4

// With one bin or too little grain, `blend.plan` has nothing to choose, and takes a millisecond.
fn has_choice(stock: [Draw], order: Order) -> Bool {
  stock.size > 1 and stock.sum(draw => weight(draw.layers)) >= order.kg
}

fn is_quick(stock: [Draw], order: Order) -> Bool {
  stock.sum(draw => draw.layers.size) * order.kg <= max_quick_work
}

// About how many bytes `blend.plan` needs, with the stock. It holds first its table of costs, and
// then the layers that it has drawn.
fn memory_needed(stock: [Draw], order: Order) -> Size {
  stock_bytes = stock.sum(draw => draw.layers.size) * max_layer_bytes
  table_bytes = (stock.size + queue_ints_per_kg) * order.kg * bytes_per_int
  drawn_bytes = copies_of_drawn_layers * most_layers_in(stock, order.kg) * max_layer_bytes
  stock_bytes + max(table_bytes, drawn_bytes)
}

// How many of the stock's thinnest layers it takes to make up `kg`.
fn most_layers_in(stock: [Draw], kg: Kg) -> Size {
  var count = 0, total = 0
  for thickness in stock.flat_map(draw => draw.layers.map(layer => layer.kg)).sorted() {
    if total >= kg { break }
    count += 1
    total += thickness
  }

  count
}

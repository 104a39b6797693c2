// Parses a line into a request. README.md lists the commands.
import ./bins { BinId, Capacity }
import ./blend { Order }
import ./elevator { MoveKg, PitId }
import ./grain { Crop, Grain, Hundredths, Kg, Layer, Percent, Ticket }
import ./plant { Machine }
import ./refusal { Refusal }

pub type Request =
  | command(Command)
  | query(Query)
  | wait(Machine)
  | quote(order: Order, bins: List<BinId>)
  | ship(shipment: Ticket, order: Order, bins: List<BinId>)

pub type Command =
  | build(bin: BinId, capacity: Capacity)     // Put a bin under one of the spout's outlets.
  | receive(pit: PitId, load: Layer)          // Tip a delivery into a pit.
  | aim(bin: BinId)                           // Start turning the spout.
  | lift(pit: PitId, bin: BinId)              // Start lifting a pit's grain.
  | move(from: BinId, to: BinId, kg: MoveKg)  // Start lifting a bin's lowest grain.
  | stop                                      // Stop feeding the lift.
  | finish(shipment: Ticket)                  // Send a truck off early.

pub type Query =
  | status
  | bins
  | bin(BinId)
  | pits
  | shipment(Ticket)
  | gates(Ticket)
  | delivery(Ticket)

pub fn parse(line: [u8]) -> Request {
  text = line.utf8() else fail Refusal.unknown
  words = text.words().list()
  match words[..] {
    ["BUILD", bin, capacity] => :command(:build(parse_bin(bin), parse_capacity(capacity)))
    ["RECEIVE", ticket, pit, crop, kg, moisture, damage] => {
      delivered = Grain {
        delivery: parse_ticket(ticket),
        crop: parse_crop(crop),
        moisture: parse_percent(moisture),
        damage: parse_percent(damage),
      }

      :command(:receive(parse_pit(pit), Layer { grain: delivered, kg: parse_kg(kg) }))
    }
    ["AIM", bin] => :command(:aim(parse_bin(bin)))
    ["LIFT", pit, bin] => :command(:lift(parse_pit(pit), parse_bin(bin)))
    ["MOVE", from, to, kg] => :command(:move(parse_bin(from), parse_bin(to), parse_move_kg(kg)))
    ["STOP"] => :command(:stop)
    ["QUOTE", crop, kg, moisture, ..] =>
      :quote(parse_order(crop, kg, moisture), words[4..].map(parse_bin))
    ["SHIP", ticket, crop, kg, moisture, ..] =>
      :ship(parse_ticket(ticket), parse_order(crop, kg, moisture), words[5..].map(parse_bin))
    ["FINISH", ticket] => :command(:finish(parse_ticket(ticket)))
    ["WAIT", machine] => :wait(Machine.from_name(machine) else fail Refusal.bad)
    ["STATUS"] => :query(:status)
    ["BINS"] => :query(:bins)
    ["BIN", bin] => :query(:bin(parse_bin(bin)))
    ["PITS"] => :query(:pits)
    ["SHIPMENT", ticket] => :query(:shipment(parse_ticket(ticket)))
    ["GATES", ticket] => :query(:gates(parse_ticket(ticket)))
    ["DELIVERY", ticket] => :query(:delivery(parse_ticket(ticket)))
    [word, ..] if is_command(word) => fail Refusal.args
    else => fail Refusal.unknown
  }
}

fn is_command(word: Str) -> Bool {
  word is "BUILD" | "RECEIVE" | "AIM" | "LIFT" | "MOVE" | "STOP" | "QUOTE" | "SHIP" | "FINISH"
    | "WAIT" | "STATUS" | "BINS" | "BIN" | "PITS" | "SHIPMENT" | "GATES" | "DELIVERY"
}

fn parse_order(crop: Str, kg: Str, moisture: Str) -> Order {
  Order { crop: parse_crop(crop), kg: parse_kg(kg), moisture: parse_percent(moisture) }
}

fn parse_number(word: Str) -> Int { word.parse_digits(10) else fail Refusal.bad }

fn parse_bin(word: Str) -> BinId { BinId.of(parse_number(word)) else fail Refusal.bad }

fn parse_pit(word: Str) -> PitId { PitId.of(parse_number(word)) else fail Refusal.bad }

fn parse_capacity(word: Str) -> Capacity { Capacity.of(parse_number(word)) else fail Refusal.bad }

fn parse_kg(word: Str) -> Kg { Kg.of(parse_number(word)) else fail Refusal.bad }

fn parse_move_kg(word: Str) -> MoveKg { MoveKg.of(parse_number(word)) else fail Refusal.bad }

fn parse_ticket(word: Str) -> Ticket { Ticket.of(word) else fail Refusal.bad }

fn parse_crop(word: Str) -> Crop { Crop.of(word) else fail Refusal.bad }

fn parse_percent(word: Str) -> Percent {
  number = Hundredths.read(word) else fail Refusal.bad
  Percent.of(number) else fail Refusal.bad
}

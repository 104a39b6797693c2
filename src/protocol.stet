// Parses a line into a request. README.md lists the commands.
import ./bins { BinId, Capacity }
import ./blend { Order }
import ./elevator { MoveKg, PitId }
import ./grain { Crop, Grain, Hundredths, Kg, Layer, Percent, Ticket }
import ./plant { Machine }
import ./refusal { Refusal }

pub type Request =
  | command(Command)
  | query(Query)
  | wait(Machine)
  | quote(order: Order, bins: List<BinId>)
  | ship(shipment: Ticket, order: Order, bins: List<BinId>)

pub type Command =
  | build(bin: BinId, capacity: Capacity)     // Put a bin under one of the spout's outlets.
  | receive(pit: PitId, load: Layer)          // Tip a delivery into a pit.
  | aim(bin: BinId)                           // Start turning the spout.
  | lift(pit: PitId, bin: BinId)              // Start lifting a pit's grain.
  | move(from: BinId, to: BinId, kg: MoveKg)  // Start lifting a bin's lowest grain.
  | stop                                      // Stop feeding the lift.
  | finish(shipment: Ticket)                  // Send a truck off early.

pub type Query =
  | status
  | bins
  | bin(BinId)
  | pits
  | shipment(Ticket)
  | gates(Ticket)
  | delivery(Ticket)

pub fn parse(line: [u8]) -> Request {
  text = line.utf8() else fail Refusal.unknown
  words = text.words().list()
  name = words.first() else fail Refusal.unknown
  args = words[1..]
  match name {
    "BUILD" => {
      [bin, capacity] = args else fail Refusal.args
      :command(:build(parse_bin(bin), parse_capacity(capacity)))
    }
    "RECEIVE" => {
      [ticket, pit, crop, kg, moisture, damage] = args else fail Refusal.args
      delivered = Grain {
        delivery: parse_ticket(ticket),
        crop: parse_crop(crop),
        moisture: parse_percent(moisture),
        damage: parse_percent(damage),
      }

      :command(:receive(parse_pit(pit), Layer { grain: delivered, kg: parse_kg(kg) }))
    }
    "AIM" => :command(:aim(parse_bin(only_arg(args))))
    "LIFT" => {
      [pit, bin] = args else fail Refusal.args
      :command(:lift(parse_pit(pit), parse_bin(bin)))
    }
    "MOVE" => {
      [from, to, kg] = args else fail Refusal.args
      :command(:move(parse_bin(from), parse_bin(to), parse_move_kg(kg)))
    }
    "STOP" => with_no_args(args, :command(:stop))
    "QUOTE" => {
      [crop, kg, moisture, ..] = args else fail Refusal.args
      :quote(parse_order(crop, kg, moisture), args[3..].map(parse_bin))
    }
    "SHIP" => {
      [ticket, crop, kg, moisture, ..] = args else fail Refusal.args
      :ship(parse_ticket(ticket), parse_order(crop, kg, moisture), args[4..].map(parse_bin))
    }
    "FINISH" => :command(:finish(parse_ticket(only_arg(args))))
    "WAIT" => :wait(Machine.from_name(only_arg(args)) else fail Refusal.bad)
    "STATUS" => with_no_args(args, :query(:status))
    "BINS" => with_no_args(args, :query(:bins))
    "BIN" => :query(:bin(parse_bin(only_arg(args))))
    "PITS" => with_no_args(args, :query(:pits))
    "SHIPMENT" => :query(:shipment(parse_ticket(only_arg(args))))
    "GATES" => :query(:gates(parse_ticket(only_arg(args))))
    "DELIVERY" => :query(:delivery(parse_ticket(only_arg(args))))
    else => fail Refusal.unknown
  }
}

fn only_arg(args: [Str]) -> Str {
  [arg] = args else fail Refusal.args
  arg
}

fn with_no_args(args: [Str], take request: Request) -> Request {
  if args.is_empty() { request } else { fail Refusal.args }
}

fn parse_order(crop: Str, kg: Str, moisture: Str) -> Order {
  Order { crop: parse_crop(crop), kg: parse_kg(kg), moisture: parse_percent(moisture) }
}

fn parse_number(word: Str) -> Int { word.parse_digits(10) else fail Refusal.bad }

fn parse_bin(word: Str) -> BinId { BinId.of(parse_number(word)) else fail Refusal.bad }

fn parse_pit(word: Str) -> PitId { PitId.of(parse_number(word)) else fail Refusal.bad }

fn parse_capacity(word: Str) -> Capacity { Capacity.of(parse_number(word)) else fail Refusal.bad }

fn parse_kg(word: Str) -> Kg { Kg.of(parse_number(word)) else fail Refusal.bad }

fn parse_move_kg(word: Str) -> MoveKg { MoveKg.of(parse_number(word)) else fail Refusal.bad }

fn parse_ticket(word: Str) -> Ticket { Ticket.of(word) else fail Refusal.bad }

fn parse_crop(word: Str) -> Crop { Crop.of(word) else fail Refusal.bad }

fn parse_percent(word: Str) -> Percent {
  number = Hundredths.read(word) else fail Refusal.bad
  Percent.of(number) else fail Refusal.bad
}

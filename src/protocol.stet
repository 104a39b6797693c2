// Parses a line into a request. README.md lists the commands.
import ./bins { BinId, Capacity }
import ./refusal { Refusal }

pub type Request = command(Command) | query(Query)

pub type Command = | build(bin: BinId, capacity: Capacity)

pub type Query = | bins

pub fn parse(line: [u8]) -> Request {
  text = line.utf8() else fail Refusal.unknown
  match text.words().list()[..] {
    ["BUILD", bin, capacity] => :command(:build(parse_bin(bin), parse_capacity(capacity)))
    ["BINS"] => :query(:bins)
    [word, ..] if is_command(word) => fail Refusal.args
    else => fail Refusal.unknown
  }
}

fn is_command(word: Str) -> Bool { word is "BUILD" | "BINS" }

fn parse_number(word: Str) -> Int { word.parse_digits(10) else fail Refusal.bad }

fn parse_bin(word: Str) -> BinId { BinId.of(parse_number(word)) else fail Refusal.bad }

fn parse_capacity(word: Str) -> Capacity { Capacity.of(parse_number(word)) else fail Refusal.bad }

// The replies to requests that only read.
import ./plant { Plant }
import ./protocol { Query }

pub fn answer(plant: Plant, query: Query) -> Text {
  match query {
    :bins => list_bins(plant)
  }
}

fn listing(lines: [Text]) -> Text {
  var reply = "OK {lines.size}"
  for line in lines { reply.add("\n{line}") }

  reply
}

fn list_bins(plant: Plant) -> Text {
  listing(plant.bins.all().to_list().map(((id, bin)) => "bin {id} capacity={bin.capacity}"))
}

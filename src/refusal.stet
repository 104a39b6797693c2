// Why a request was refused. The caller gets "ERR", the case's name and its explanation.
pub table Refusal | explanation: Str {
  unknown         | "there's no such command"
  args            | "the command takes other arguments"
  bad             | "an argument is malformed or out of range"
  exists          | "that number or ticket is already in use"
  pit_in_use      | "the pit still holds another delivery"
  missing         | "there's no such bin or ticket"
  pit_empty       | "there's nothing in the pit"
  bin_empty       | "there's nothing in the bin"
  flowing         | "grain is flowing through the lift and the spout"
  turning         | "the spout is still turning"
  misaimed        | "the spout is over another bin"
  other_crop      | "the bin holds another crop"
  bin_full        | "the bin has no room for another layer"
  short           | "the bins don't hold that much of the crop"
  bay_in_use      | "another truck is being loaded"
  gate_in_use     | "the bin's gate is serving another job"
  changed         | "another truck or a move took some of this blend's grain, so ask again"
  no_memory       | "there's too little memory for this order, so raise the limit (STET_MEMORY)"
}

// Why a request was refused. The caller gets "ERR", the case's name and its explanation.
pub table Refusal | explanation: Str {
  unknown         | "there's no such command"
  args            | "the command takes other arguments"
  bad             | "an argument is malformed or out of range"
  exists          | "that number or ticket is already in use"
  pit_in_use      | "the pit still holds another delivery"
  missing         | "there's no such bin or ticket"
}

// Why a request was refused. The client gets "ERR" and the case's name, and nothing has changed.
pub type Refusal =
  | unknown  // There's no such command.
  | bad      // An argument is missing, left over, malformed or out of range.
  | exists   // A lot already has that name.

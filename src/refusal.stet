// Why a request was refused. The client gets "ERR" and the case's name, and nothing has changed.
pub type Refusal =
  | unknown   // There's no such command.
  | bad       // An argument is missing, left over, malformed or out of range.
  | exists    // A lot already has that name.
  | missing   // There's no such lot, or it has no such sack.
  | owner     // Another buyer opened the lot.
  | fixed     // The lot has no weights, or it has been measured or graded.
  | repeat    // The instrument has used this number. If that was for another message, this is lost.
  | gap       // The instrument has skipped a number.
  | replaced  // The instrument has since signed in on another connection.
  | check     // The instrument has to send a check before it starts on another tuft.

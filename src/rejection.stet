// Why a request was rejected. The client gets "ERR" and the case's name.
pub type Rejection =
  | bad     // The line is malformed, or a number is out of range.
  | exists  // A different grid already has that name.
  | full    // There's no room for another survey.

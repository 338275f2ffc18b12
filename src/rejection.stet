// Why a request was rejected. The client gets "ERR" and the case's name.
pub type Rejection =
  | bad            // The line is malformed, or a number is out of range.
  | denied         // The token isn't one for that role.
  | busy           // The server can't do it now, so try again later.
  | exists         // A different grid already has that name, or for a rename, any survey does.
  | full           // There's no room for another survey, or another undecided question.
  | missing        // There's no such survey.
  | contradiction  // The overview doesn't agree with itself, or with the grid's size or checksum.
  | disputed       // The upload can't finish, because some of its pieces were refused.
  | incomplete     // The survey hasn't all arrived yet.
  | outside        // The ship wouldn't be wholly in the grid at an endpoint.

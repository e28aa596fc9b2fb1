// Why a request was rejected. The client gets "ERR" and the case's name.
pub type Rejection =
  | unknown  // This client has no such command, or it has the wrong number of words.
  | denied   // The sign-in is wrong.
  | bad      // A name or a number is malformed or out of range.
  | missing  // The shopper has no such watch or notice.
  | full     // A quota has been reached, or memory is short.
  | down     // The broker can't do it now.

// Why a request was rejected. The client gets "ERR" and the case's name, and nothing has changed.
pub type Rejection =
  | unknown    // There's no such command.
  | no_id      // The header has no usable Message-ID.
  | too_large  // The header is too large.

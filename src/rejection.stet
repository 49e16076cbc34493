// Why a request was rejected. The client gets "ERR" and the case's name. Nothing has changed,
// except perhaps after `down`.
pub type Rejection =
  | unknown        // There's no such command, or not for this caller.
  | denied         // The first line doesn't sign in, or its token is wrong.
  | try_later      // Too many wrong tokens have come from this address.
  | args           // The command has the wrong arguments.
  | no_id          // The header has no usable Message-ID.
  | too_large      // The header is too large.
  | no_message     // The reply that's to be attached hasn't arrived.
  | has_parent     // The reply's header, or an earlier ATTACH, has put it under another parent.
  | loop           // Attaching the reply would make it its own ancestor.
  | too_many       // It would go over a quota on a conversation or on follows.
  | not_following  // The person has no follow on that message or customer.
  | ahead          // The person has no notice with that number yet.
  | down           // The change couldn't be confirmed as saved. It's safe to send it again.

pub fn Rejection.reply(self) -> Text { "ERR {@name}\n" }

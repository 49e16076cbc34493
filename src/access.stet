// Who may use the broker. Feeders publish, and staff follow.
import net
import server/auth_throttle
import server/config
import ./rejection { Rejection }

pub type Person = Text  // A member of staff, by the name that's listed with their token.

pub type Caller = feeder | staff(Person)

pub type Access { pub readonly feeders: config.Tokens, pub readonly staff: config.Tokens }

pub fn from_env() -> Access {
  feeders = config.tokens_from_env("FEEDERS")
  staff = config.tokens_from_env("STAFF")
  if feeders.overlaps(staff) {
    fail config.invalid("STAFF", "it shares a token with FEEDERS")
  }

  Access { feeders, staff }
}

pub fn Access.sign_in_feeder(self, socket: net.Conn, token: Str) -> Caller {
  _ = owner_of(socket, token, @feeders)
  :feeder
}

pub fn Access.sign_in_staff(self, socket: net.Conn, token: Str) -> Caller {
  :staff(owner_of(socket, token, @staff))
}

fn owner_of(socket: net.Conn, token: Str, tokens: config.Tokens) -> Text {
  match auth_throttle.verify_token_text(socket, token, tokens) {
    :valid(name) => name
    :invalid => fail Rejection.denied
    :try_later => fail Rejection.try_later
  }
}

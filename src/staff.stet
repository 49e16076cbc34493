// Serves a member of staff who has signed in.
import server/listener { Connection }
import ./access { Person }
import ./protocol
import ./rejection { Rejection }
import ./replies
import ./state { database, State }

// A line that isn't a command fails, and so ends the connection.
pub fn serve(edit connection: Connection, person: Person) {
  connection.send("OK\n")
  loop {
    connection.mark_idle()  // A shutdown doesn't wait for a connection that is between requests.
    line = connection.read_line(protocol.max_line_size)
    request = protocol.parse_staff_request(line) catch :args {
      connection.send(Rejection.args.reply())
      continue
    }

    reply = match request {
      :follow(follow) => save(draft => draft.follow(person, follow))
      :unfollow(id) => save(draft => draft.unfollow(person, id))
      :following => replies.following(database.state(), person)
      :tree(id) => replies.tree(database.state(), id)
      :quit => return connection.send("OK\n")
    }

    connection.send(reply)
  }
}

// Returns the reply, once the change is on disk or has been rejected.
fn save(apply: pure fn(edit State) fails Rejection uses nothing) -> Text {
  state.change(apply) catch reason { return reason.reply() }
  "OK\n"
}

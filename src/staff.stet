// Serves a member of staff who has signed in.
import server/listener { Connection }
import ./access { Person }
import ./protocol
import ./rejection { Rejection }
import ./replies
import ./state { database, State }

const notices_per_send = 100

// A line that isn't a command fails, and so ends the connection.
pub fn serve(edit connection: Connection, person: Person) {
  connection.send("OK\n")
  var last_sent: Int? = none  // The number of the last notice that a listening client has.
  loop {
    connection.mark_idle()  // A shutdown doesn't wait for a connection that is between requests.
    line = if edit last_sent is some(number) {
      push_notices_until_line(edit connection, person, edit number)
    } else {
      connection.read_line(protocol.max_line_size)
    }

    request = protocol.parse_staff_request(line) catch :args {
      connection.send(Rejection.args.reply())
      continue
    }

    reply = match request {
      :follow(follow) => save(draft => draft.follow(person, follow))
      :unfollow(id) => save(draft => draft.unfollow(person, id))
      :following => replies.following(database.state(), person)
      :listen(after) => {
        latest = database.state().notices.latest_number(person)
        if after > latest {
          Rejection.ahead.reply()
        } else {
          last_sent = after
          "OK {latest}\n"
        }
      }
      :tree(id) => {
        connection.reserve_memory(replies.memory_for_tree(database.state(), id))
        replies.tree(database.state(), id)
      }
      :quit => return connection.send("OK\n")
    }

    connection.send(reply)
    connection.flush()  // Otherwise it would be held while the requests behind it are saved.
  }
}

// Returns the reply, once the change is on disk or has been rejected.
fn save(apply: pure fn(edit State) fails Rejection uses nothing) -> Text {
  state.change(apply) catch reason { return reason.reply() }
  "OK\n"
}

// Notices are read from what's saved, so a slow client holds up nobody, and needs no queue.
fn push_notices_until_line(
  edit connection: Connection,
  person: Person,
  edit last_sent: Int,
) -> List<u8> {
  loop {
    lines = notice_lines(database.state(), person, last_sent)
    connection.send(lines.join(""))
    connection.mark_idle()
    last_sent += lines.size
    if not lines.is_empty() { continue }

    sent = last_sent
    news = database.watch(saved => saved.notices.latest_number(person) > sent) catch _ {
      fail listener.EndReason.aborted
    }

    return connection.read_line_or(protocol.max_line_size, news.key, () => news.is_due())
      else continue
  }
}

fn notice_lines(saved: State, person: Person, after: Int) -> List<Text> {
  saved.notices.after(person, after, notices_per_send)
    .map(((id, notice)) => replies.notice_line(saved, id, notice))
}

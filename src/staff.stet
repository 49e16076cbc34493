// Serves a member of staff who has signed in.
import cores
import server/listener { Connection }
import ./access { Person }
import ./feed { Feed }
import ./notices { Notices }
import ./protocol
import ./rejection { Rejection }
import ./replies
import ./saving
import ./state { database, State }

// A line that isn't a command fails, and so ends the connection.
pub fn serve(edit connection: Connection, person: Person) {
  // It acts and reads for that person alone.
  claim before State.follow(_, who, _) { who == person }
  claim before State.unfollow(_, who, _) { who == person }
  claim before replies.following(_, who) { who == person }
  claim before replies.find(_, who, _) { who == person }
  claim before Notices.latest_number(_, who) { who == person }
  claim before feed.start(who, _) { who == person }

  connection.send("OK\n")
  var listening: Feed? = none
  loop {
    connection.mark_idle()  // A shutdown doesn't wait for a connection that is between requests.
    line = if edit listening is some(own) {
      push_notices_until_line(edit connection, edit own)
    } else {
      connection.read_line(protocol.max_line_size)
    }

    request = protocol.parse_staff_request(line) catch :args {
      connection.send(Rejection.args.reply())
      continue
    }

    reply = match request {
      :follow(follow) => save(draft => draft.follow(person, follow))
      :unfollow(target) => save(draft => draft.unfollow(person, target))
      :following => replies.following(database.state(), person)
      :listen(after) => {
        latest = database.state().notices.latest_number(person)
        if after > latest {
          Rejection.ahead.reply()
        } else {
          listening = feed.start(person, after)
          "OK {latest}\n"
        }
      }
      :tree(id) => {
        connection.reserve_memory(replies.memory_for_tree(database.state(), id))
        replies.tree(database.state(), id)
      }
      :find(words) => find(person, words)
      :quit => return connection.send("OK\n")
    }

    connection.send(reply)
    connection.flush()  // Otherwise it would be held while the requests behind it are saved.
  }
}

// Returns the reply, once the change is on disk or has been rejected.
fn save(apply: pure fn(edit State) fails Rejection uses nothing) -> Text {
  saving.change(apply) catch reason { return reason.reply() }
  "OK\n"
}

// It reads a snapshot, and lets other requests run meanwhile.
fn find(person: Person, words: [Text]) -> Text {
  saved = database.state()
  cores.compute(() => replies.find(saved, person, words)) else fail listener.EndReason.aborted
}

// Notices are read from what's saved, so a slow client holds up nobody, and needs no queue.
fn push_notices_until_line(edit connection: Connection, edit own: Feed) -> List<u8> {
  // It sends nothing but the feed's batches, and sends each once, before it takes the next.
  claim before Connection.send(_, bytes) {
    Connection.send.calls.size + 1 == Feed.next_lines.calls.size
      and last Feed.next_lines returned lines
      and bytes == lines.join("")
  }

  claim if succeeds { Connection.send.calls.size == Feed.next_lines.calls.size }

  loop {
    lines = own.next_lines(database.state())
    connection.send(lines.join(""))
    connection.mark_idle()
    if not lines.is_empty() { continue }

    news = database.watch(saved => own.has_news(saved)) catch _ { fail listener.EndReason.aborted }

    return connection.read_line_or(protocol.max_line_size, news.key, () => news.is_due())
      else continue
  }
}

// Serves a member of staff who has signed in.
import server/listener { Connection }
import ./access { Person }
import ./protocol
import ./rejection { Rejection }
import ./replies
import ./state { database }

// A line that isn't a command fails, and so ends the connection.
pub fn serve(edit connection: Connection, _person: Person) {
  connection.send("OK\n")
  loop {
    connection.mark_idle()  // A shutdown doesn't wait for a connection that is between requests.
    line = connection.read_line(protocol.max_line_size)
    request = protocol.parse_staff_request(line) catch :args {
      connection.send(Rejection.args.reply())
      continue
    }

    match request {
      :quit => return connection.send("OK\n")
      :tree(id) => connection.send(replies.tree(database.state(), id))
    }
  }
}

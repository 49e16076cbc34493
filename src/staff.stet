// Serves a member of staff who has signed in.
import server/listener { Connection }
import ./access { Person }
import ./protocol

pub fn serve(edit connection: Connection, _person: Person) {
  connection.send("OK\n")
  connection.mark_idle()  // A shutdown doesn't wait for a connection that is between requests.
  match protocol.parse_staff_request(connection.read_line(protocol.max_line_size)) {
    :quit => connection.send("OK\n")
  }
}

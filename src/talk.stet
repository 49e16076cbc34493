// Handles one connection. A write gets its reply only once it's safely on disk.
import error
import net
import server/listener { Connection }
import server/rules
import ./mail
import ./protocol
import ./rejection { Rejection }
import ./state { database }

const max_line_size = 2_048
const max_header_size = 256 << 10

pub const options: listener.Options = listener.Options {
  read_timeout: 30s,
  request_read_timeout: 2m,
  shutdown_timeout: 4s,
}

pub fn handle_connection(edit connection: Connection) {
  loop {
    connection.mark_idle()  // A shutdown doesn't wait for a connection that is between requests.
    line = connection.read_line(max_line_size)

    // After a line that isn't a command, the rest may be a stranger's mail, which mustn't be run.
    request = protocol.parse(line) catch reason { return connection.send("ERR {reason.name}\n") }
    if request is :quit { return connection.send("OK\n") }

    reply = publish(edit connection) catch e {
      match e {
        Rejection(reason) => "ERR {reason.name}"
        error.Error(failure) => {
          Log.line("can't save a change: {failure}")
          "ERR down"
        }
        listener.EndReason(reason) => fail reason
      }
    }

    connection.send("{reply}\n")
  }
}

fn publish(edit connection: Connection) -> Text {
  incoming = mail.parse(read_header(edit connection)) else fail Rejection.no_id
  published = database.change(rules.no_caller(), (state, _) => state.publish(incoming))
  "OK {published.name} <{incoming.id}>"
}

// Reads through the empty line that ends a header. It does so even if the header is too large, so
// that the next line is a command.
fn read_header(edit connection: Connection) -> List<u8> {
  var header = List<u8>(), is_too_large = false
  loop {
    line = connection.read_line(max_header_size) catch :too_long {
      connection.skip_line()
      is_too_large = true
      continue
    }

    if line.is_empty() { break }
    if header.size + line.size + 1 > max_header_size { is_too_large = true }
    if not is_too_large {
      header.extend(line)
      header.push('\n')
    }
  }

  if is_too_large { fail Rejection.too_large }
  header.push('\n')
  header
}

// The listener calls this whenever a connection ends, unless handle_connection returned normally.
pub fn send_goodbye(socket: net.Conn, reason: listener.EndReason) {
  match reason {
    :full => _ = Net.write(socket, "BYE full\n")
    :idle => _ = Net.write(socket, "BYE idle\n")
    :draining => _ = Net.write(socket, "BYE shutdown\n")
    :too_long => _ = Net.write(socket, "BYE too_long\n")
    :stopped(_) | :closed | :aborted => {}
  }
}

// Serves a feeder that has signed in. A change gets its reply only once it's safely on disk.
import tasks
import server/listener { Connection }
import ./message_id { MessageId }
import ./protocol
import ./rejection { Rejection }
import ./saving
import ./mail

const max_header_size = 256 << 10

// A line that isn't a command fails, and so ends the connection. The lines after it may be a
// stranger's mail, which mustn't be run.
pub fn serve(edit connection: Connection) {
  connection.send("OK\n")
  loop {
    connection.mark_idle()  // A shutdown doesn't wait for a connection that is between requests.
    line = connection.read_line(protocol.max_line_size)
    request = protocol.parse_feeder_request(line) catch :args {
      connection.send(Rejection.args.reply())
      continue
    }

    reply = match request {
      :publish => publish(edit connection) catch Rejection(reason) { reason.reply() }
      :attach(id, parent) => attach(id, parent) catch reason { reason.reply() }
      :quit => return connection.send("OK\n")
    }

    connection.send(reply)
    connection.flush()  // Otherwise it would be held while the mails behind it are saved.
  }
}

fn publish(edit connection: Connection) -> Text {
  incoming = parse_header(read_header(edit connection)) else fail Rejection.no_id
  published = saving.change(draft => draft.publish(incoming))
  "OK {published.name} <{incoming.id}>\n"
}

fn attach(id: MessageId, parent: MessageId) -> Text {
  saving.change(draft => draft.attach(id, parent))
  "OK\n"
}

// A connection has no limit on processor time, but a stranger's header needs one.
fn parse_header(header: [u8]) -> mail.Mail? {
  tasks.isolated(limits: tasks.request_limits, () => mail.parse(header)) catch _ {
    fail listener.EndReason.aborted
  }
}

// Reads through the empty line that ends a header. It does so even if the header is too large, so
// that the next line is a command.
fn read_header(edit connection: Connection) -> List<u8> {
  var header = List<u8>(), is_too_large = false
  loop {
    line = connection.read_line(max_header_size) catch :too_long {
      connection.skip_line()
      is_too_large = true
      continue
    }

    if line.is_empty() { break }
    if header.size + line.size + 1 > max_header_size { is_too_large = true }
    if not is_too_large {
      header.extend(line)
      header.push('\n')
    }
  }

  if is_too_large { fail Rejection.too_large }
  header
}

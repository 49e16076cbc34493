// Begins and ends each connection. Its first line signs in a feeder or a member of staff.
import net
import tasks
import server/auth_throttle
import server/listener { Connection }
import ./access { Access }
import ./feeder
import ./protocol
import ./rejection { Rejection }
import ./staff

pub const options: listener.Options = listener.Options {
  // The store writes all of a mail's notices in one step, however many there are.
  limits: tasks.Limits { cpu: :total(forever) },
  read_timeout: 30s,
  request_read_timeout: 2m,
  shutdown_timeout: 4s,
}

pub fn handle_connection(edit connection: Connection, access: Access) {
  sign_in_and_serve(edit connection, access) catch Rejection(reason) {
    connection.send(reason.reply())
  }
}

fn sign_in_and_serve(edit connection: Connection, access: Access) {
  // A caller is served only in the role, and under the name, that their token is listed with.
  claim before feeder.serve(_) {
    any auth_throttle.verify_token_text(_, _, tokens) returned outcome {
      outcome is :valid(_) and identical(tokens, access.feeders)
    }
  }

  claim before staff.serve(_, person) {
    any auth_throttle.verify_token_text(_, _, tokens) returned outcome {
      outcome is :valid(name) and name == person and identical(tokens, access.staff)
    }
  }

  connection.mark_idle()
  caller = match protocol.parse_greeting(connection.read_line(protocol.max_line_size)) {
    :feeder(token) => access.sign_in_feeder(connection.socket, token)
    :staff(token) => access.sign_in_staff(connection.socket, token)
  }

  connection.idle_timeout = forever  // An inbox may be quiet for days. Keepalive drops a dead peer.
  match caller {
    :feeder => feeder.serve(edit connection)
    :staff(person) => staff.serve(edit connection, person)
  }
}

// The listener calls this whenever a connection ends, unless handle_connection returned normally.
pub fn send_goodbye(socket: net.Conn, reason: listener.EndReason) {
  match reason {
    :full => _ = Net.write(socket, "BYE full\n")
    :idle => _ = Net.write(socket, "BYE idle\n")
    :draining => _ = Net.write(socket, "BYE shutdown\n")
    :too_long => _ = Net.write(socket, "BYE too_long\n")
    :stopped(_) | :closed | :aborted => {}
  }
}

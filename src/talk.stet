// Handles one connection: it reads each line, and sends the reply.
import net
import tasks
import server/listener
import ./protocol
import ./seats { Seats }
import ./session { Session }
import ./uptime { Run }

const max_line_size = 1_024

pub const options: listener.Options = listener.Options {
  idle_timeout: 30m,  // A candidate ends with its connection, so give a person time to think.
  request_read_timeout: 30s,
  shutdown_timeout: 4s,
  files_per_connection: 0,
  memory_per_connection: 4 << 20,  // the largest candidate with its start, and the longest reply
}

pub fn handle_connection(edit connection: listener.Connection, run: Run) {
  // Only a whole line runs. Cut short, `delete interface wan address` would be another command.
  claim before Session.respond(_, request) {
    last listener.Connection.read_line returned line
      and protocol.parse(line) returns parsed
      and parsed == request
  }

  seat = Seats.occupy()
  var session = Session(run, seat.number), has_sent_command = false
  loop {
    connection.mark_idle()  // A shutdown doesn't wait for a connection that is between requests.
    line = connection.read_line(max_line_size)
    request = protocol.parse(line) catch reason {
      connection.send(protocol.refused(reason))

      // A client that opens with something else may be speaking another protocol, so its later
      // lines mustn't run. After that, a slip of the finger shouldn't cost a person their edits.
      if reason is :unknown and not has_sent_command { return }
      continue
    }

    has_sent_command = true
    reply = session.respond(request)

    // A shutdown that runs out of time cuts short the wait for a confirmation, which may yet be
    // saved. So this reply could show a trial as reverted that will be back after the restart.
    if tasks.is_canceled() { fail listener.EndReason.draining }
    connection.send(reply)
    if request is :quit { return }

    // `send` holds a reply back if more requests have arrived, but a countdown won't wait for them.
    // Flushing after a commit too would cut short a script whose sender has already hung up.
    if request is :trial(_) { connection.flush() }
  }
}

pub fn send_goodbye(socket: net.Conn, reason: listener.EndReason) {
  match reason {
    :full => _ = Net.write(socket, protocol.refused(:busy))
    :too_long => _ = Net.write(socket, protocol.refused(:too_long))
    :draining | :idle | :stopped(_) | :closed | :aborted => {}
  }
}

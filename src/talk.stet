// Handles one connection.
import error
import net
import server/listener
import server/saved_state
import ./access { Credentials }
import ./protocol
import ./rejection { Rejection }
import ./staff
import ./upload
import ./workers

pub const options: listener.Options = listener.Options {
  idle_timeout: 5m,
  shutdown_timeout: 4s,
  memory_per_connection: 256 << 10,
}

// A failure that gets this far is reported to the client, and ends the connection.
pub fn handle_connection(edit connection: listener.Connection, credentials: Credentials) {
  converse(edit connection, credentials) catch e {
    match e {
      Rejection(reason) => connection.send("ERR {reason.name}\n")
      error.Error(failure) => {
        Log.line("can't save a change: {failure}")
        connection.send("ERR down\n")
      }
      listener.EndReason(reason) => fail reason
    }
  }
}

// While more of the client's input is waiting, `send` holds its bytes back until a flush.
pub spec fn has_flushed_every_reply() -> Bool {
  after listener.Connection.send(_, _) returned _ { listener.Connection.flush returned _ }
}

fn converse(edit connection: listener.Connection, credentials: Credentials) {
  claim before staff.serve(_) { Credentials.sign_in returned :staff }
  claim before upload.pull(_, _) { Credentials.sign_in returned :launch }

  // No reply is held back while a later line is read, saved or searched for.
  claim before listener.Connection.read_line(_, _) { has_flushed_every_reply() }
  claim before saved_state.Database.change(_) { has_flushed_every_reply() }
  claim before workers.run(_) { has_flushed_every_reply() }

  connection.mark_idle()
  greeting = connection.read_line(protocol.max_command_size).utf8_lossy()
  role = credentials.sign_in(connection.socket, greeting)
  connection.send("OK\n")
  connection.flush()
  if role is :staff { return staff.serve(edit connection) }

  connection.mark_idle()
  line = connection.read_line(protocol.max_command_size).utf8_lossy()
  upload.pull(edit connection, protocol.parse_header(line) else fail Rejection.bad)
}

pub fn send_goodbye(socket: net.Conn, reason: listener.EndReason) {
  match reason {
    :full => _ = Net.write(socket, "ERR busy\n")
    :too_long => _ = Net.write(socket, "ERR bad\n")
    :draining | :idle | :stopped(_) | :closed | :aborted => {}
  }
}

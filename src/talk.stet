// Handles one connection: it reads each line, and sends the reply and then a prompt.
import net
import server/listener
import ./state { database }

const max_line_size = 4_096

pub const options: listener.Options = listener.Options {
  shutdown_timeout: 4s,
  files_per_connection: 0,
}

pub fn handle_connection(edit connection: listener.Connection) {
  loop {
    connection.send("[view] ")
    connection.mark_idle()  // A shutdown doesn't wait for a connection that is between requests.
    if connection.read_line(max_line_size) != "history" {
      return connection.send("error: unknown command\n")
    }

    events = database.state().latest_events(20)
    if events.is_empty() { connection.send("There have been no trials.\n") }
    for event in events { connection.send("{event.line()}\n") }
  }
}

// The listener calls this whenever a connection ends, unless handle_connection returned normally.
pub fn send_goodbye(socket: net.Conn, reason: listener.EndReason) {
  message = match reason {
    :full => "the server is full"
    :idle => "the connection was idle for too long"
    :draining => "the server is stopping"
    :too_long => "the line is too long"
    :stopped(_) | :closed | :aborted => return
  }

  _ = Net.write(socket, "\nerror: {message}\n")
}

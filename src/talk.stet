// Handles one connection: it reads each line, and sends the reply and then a prompt.
import net
import server/auth_throttle
import server/config
import server/listener
import ./schema { Schema }
import ./session as sessions { Session }
import ./state { database }
import ./uptime { Run }

const max_line_size = 4_096
const max_read_ahead = 8 << 20    // so that a flood behind a `trial` can't use up the memory
const operator_idle_timeout = 1h  // Until she has signed in, the listener's minute applies.

pub const options: listener.Options = listener.Options {
  shutdown_timeout: 4s,
  files_per_connection: 0,
}

pub fn handle_connection(
  edit connection: listener.Connection,
  schema: Schema,
  run: Run,
  tokens: config.Tokens,
) {
  // **Signing in.** No command is run on a connection until it has given a valid token.
  claim before serve_operator(operator: name) {
    last auth_throttle.verify_token_text returned outcome and outcome == :valid(name)
  }

  operator = sign_in(edit connection, tokens) else return
  connection.idle_timeout = operator_idle_timeout
  serve_operator(edit connection, schema, run, operator)
}

// Returns the operator's name. There's one try, since a client that sends anything else may be
// speaking another protocol.
fn sign_in(edit connection: listener.Connection, tokens: config.Tokens) -> Text? {
  connection.send("Confirm or Revert Console. Sign in with `login TOKEN`.\n[login] ")
  connection.mark_idle()
  line = connection.read_line(max_line_size).utf8_lossy()
  ["login", token] = line.words().list() else {
    connection.send("error: sign in first\n")
    return none
  }

  match auth_throttle.verify_token_text(connection.socket, token, tokens) {
    :valid(name) => return name
    :invalid => connection.send("error: wrong token\n")
    :try_later => connection.send("error: too many wrong tokens, so try later\n")
  }

  none
}

fn serve_operator(edit connection: listener.Connection, schema: Schema, run: Run, operator: Str) {
  var (session, welcome) = sessions.begin(operator, run)
  connection.send(welcome)
  var has_more_ahead = false
  while not session.has_quit {
    connection.send(session.take_notices() + session.prompt())
    line = wait_for_line(edit connection, edit session)
    match session.respond(schema, run, line) {
      :ready(reply) => {
        connection.send(reply)
        if has_more_ahead and session.lines_sent_ahead == 0 {
          has_more_ahead = note_waiting_lines(edit connection, edit session)
        }
      }
      :once_applied(trial) => {
        connection.flush()  // The replies to her earlier lines needn't wait too.
        reply = trial.wait_for_reply(run)
        has_more_ahead = note_waiting_lines(edit connection, edit session)
        connection.send(reply)

        // If the reply were held back, lines that weren't counted could get ahead of it.
        if Net.peek(connection.socket) is not :broken { connection.flush() }
      }
    }
  }
}

// Counts all the lines that have arrived as sent ahead, including those that the system still
// holds. Returns true if some had to be left there, to be counted once these have been answered.
fn note_waiting_lines(edit connection: listener.Connection, edit session: Session) -> Bool {
  has_more = not buffer_all_input(edit connection)
  whole_lines = connection.buffered().count(byte => byte == '\n')
  session.note_lines_sent_ahead(if has_more { whole_lines + 1 } else { whole_lines })
  has_more
}

// Returns false if there's too much, or the connection is broken. To read or write a broken one
// would lose the lines that are buffered, and one of those may be a `revert`.
fn buffer_all_input(edit connection: listener.Connection) -> Bool {
  loop {
    input = Net.peek(connection.socket)
    if input is :quiet { return true }
    if input is :broken or connection.buffered_size() >= max_read_ahead { return false }
    connection.fill_buffer() catch :closed { return true }
  }
}

// Sends notices as they come, until the operator sends a line.
fn wait_for_line(edit connection: listener.Connection, edit session: Session) -> List<u8> {
  loop {
    events_seen = session.events_seen
    news = database.watch(state => state.event_count != events_seen) catch _ {
      fail listener.EndReason.aborted
    }

    connection.mark_idle()  // A shutdown doesn't wait for a connection that is between requests.
    if connection.read_line_or(max_line_size, news.key, () => news.is_due()) is some(line) {
      return line
    }

    notices = session.take_notices()
    if not notices.is_empty() { connection.send("\n{notices}{session.prompt()}") }
  }
}

// The listener calls this whenever a connection ends, unless handle_connection returned normally.
pub fn send_goodbye(socket: net.Conn, reason: listener.EndReason) {
  message = match reason {
    :full => "the server is full"
    :idle => "the connection was idle for too long"
    :draining => "the server is stopping"
    :too_long => "the line is too long"
    :stopped(_) | :closed | :aborted => return
  }

  _ = Net.write(socket, "\nerror: {message}\n")
}

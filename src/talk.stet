// Handles one connection: it reads each line, and sends the reply and then a prompt.
import net
import server/auth_throttle
import server/config
import server/listener
import ./schema { Schema }
import ./sent_ahead { SentAhead }
import ./session as sessions { Session }
import ./state { database }
import ./trial_commands { StartedTrial }
import ./uptime { Lifetime }

const max_line_size = 4_096
const operator_idle_timeout = 1h  // Until she has signed in, the listener's minute applies.

pub const options: listener.Options = listener.Options {
  shutdown_timeout: 4s,
  files_per_connection: 0,
}

pub fn handle_connection(
  edit connection: listener.Connection,
  schema: Schema,
  lifetime: Lifetime,
  tokens: config.Tokens,
) {
  // **Signing in.** No command is run on a connection until it has given a valid token.
  claim before serve_operator(operator: name) {
    last auth_throttle.verify_token_text returned outcome and outcome == :valid(name)
  }

  operator = sign_in(edit connection, tokens) else return
  connection.idle_timeout = operator_idle_timeout
  serve_operator(edit connection, schema, lifetime, operator)
}

// Returns the operator's name. There's one try, since a client that sends anything else may be
// speaking another protocol.
fn sign_in(edit connection: listener.Connection, tokens: config.Tokens) -> Text? {
  connection.send("Confirm or Revert Console. Sign in with `login TOKEN`.\n[login] ")
  connection.mark_idle()
  line = connection.read_line(max_line_size).utf8_lossy()
  ["login", token] = line.words().list() else {
    connection.send("error: sign in first\n")
    return none
  }

  match auth_throttle.verify_token_text(connection.socket, token, tokens) {
    :valid(name) => return name
    :invalid => connection.send("error: wrong token\n")
    :try_later => connection.send("error: too many wrong tokens, so try later\n")
  }

  none
}

fn serve_operator(
  edit connection: listener.Connection,
  schema: Schema,
  lifetime: Lifetime,
  operator: Str,
) {
  var (session, welcome) = sessions.begin(operator, lifetime)
  connection.send(welcome)
  while not session.has_quit {
    connection.send(session.take_notices() + session.prompt())
    line = wait_for_line(edit connection, edit session)
    match session.respond(schema, lifetime, line) {
      :ready(reply) => {
        connection.send(reply)
        if session.sent_ahead.needs_recount() {
          session.note_sent_ahead(SentAhead.count(edit connection))
        }
      }
      :once_applied(trial) => answer_trial(edit connection, edit session, lifetime, trial)
    }
  }
}

// Waits for the machine. All that she has sent by the time of the reply was sent ahead.
fn answer_trial(
  edit connection: listener.Connection,
  edit session: Session,
  lifetime: Lifetime,
  trial: StartedTrial,
) {
  connection.flush()  // The replies to her earlier lines needn't wait too.
  reply = trial.wait_for_reply(lifetime)
  session.note_sent_ahead(SentAhead.count(edit connection))
  connection.send(reply)

  // If the reply were held back, lines that weren't counted could get ahead of it. But flushing a
  // broken connection would end it before its buffered lines are run.
  if Net.peek(connection.socket) is not :broken { connection.flush() }
}

// Sends notices as they come, until the operator sends a line.
fn wait_for_line(edit connection: listener.Connection, edit session: Session) -> List<u8> {
  loop {
    events_seen = session.events_seen
    news = database.watch(state => state.event_count != events_seen) catch _ {
      fail listener.EndReason.aborted
    }

    connection.mark_idle()  // A shutdown doesn't wait for a connection that is between requests.
    if connection.read_line_or(max_line_size, news.key, () => news.is_due()) is some(line) {
      return line
    }

    notices = session.take_notices()
    if not notices.is_empty() { connection.send("\n{notices}{session.prompt()}") }
  }
}

// The listener calls this whenever a connection ends, unless handle_connection returned normally.
pub fn send_goodbye(socket: net.Conn, reason: listener.EndReason) {
  message = match reason {
    :full => "the server is full"
    :idle => "the connection was idle for too long"
    :draining => "the server is stopping"
    :too_long => "the line is too long"
    :stopped(_) | :closed | :aborted => return
  }

  _ = Net.write(socket, "\nerror: {message}\n")
}

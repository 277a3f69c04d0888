// TOKENS=NAME:TOKEN,… console --listen HOST:PORT --schema FILE [--data DIR]
//   [--apply PROGRAM] [--apply-timeout TIME]
//
// An administration console whose settings undo themselves unless they're confirmed in time.
// README.md lists the commands.
import cli
import net
import settings
import sockets
import system
import tasks
import unix
import server/config
import server/listener
import server/saved_state
import ./applier
import ./machine { Machine, Progress }
import ./program { Program }
import ./refusal { Refusal }
import ./schema { Schema }
import ./schema_file
import ./session { Session }
import ./state { database, save_change, store_options }
import ./talk
import ./trial_commands
import ./uptime { Lifetime }
import ./watchdog

data Options is cli.Cli {
  listen: net.Address,  // where operators connect
  schema: cli.File,  // the JSON file that describes the tree of settings
  data: cli.File?,  // the folder that holds the settings and their history (data by default)
  apply: cli.Setting?,  // the program that puts the live settings into effect
  apply_timeout: Duration = 30s,  // how long each run of that program may take
} where apply_timeout > 0s, "--apply-timeout has to be above zero"

// ## The only ways to the store and to the machine
// Each claim serves the rules in bold, which README.md names. Where two claims are about one thing,
// the first says how it's reached and the second says by whom. A call has to pass through both
// lists, so neither covers the other.

// **Restoring** and **Confirming** are proved of `save_change`, so nothing else changes the store.
// `attend` is the store's own upkeep.
claim never uses saved_state.Store except [
  save_change,
  saved_state.Database.state,
  saved_state.Database.watch,
  saved_state.Database.attend,
]

// **Signing in.** The claim above would let a stranger's connection read the store. This one leaves
// it to operators and the background tasks.
claim never uses saved_state.Store except [
  talk.serve_operator,
  watchdog.keep_records,
  watchdog.record_reports,
  applier.apply_live_settings,
  applier.leave_confirmed_settings,
  saved_state.Database.attend,
]

// **Signing in.** An operator is served only by the function that has checked her token.
claim never uses talk.serve_operator except [talk.handle_connection]

// **Confirming** and **Reviewing.** A change is asked for only where a claim says what it may be.
claim never uses save_change except [
  Session.run_command,
  watchdog.record_lapse,
  watchdog.record_reports,
]

// **Applying** and **Accepting.** The program is run, and a run is noted, only where a claim ties
// the two together.
claim never uses programs except [applier.carry_out]
claim never uses Machine.begin_run except [applier.carry_out]
claim never uses Machine.end_run except [applier.carry_out]

// **A new server.** A run is made only by these two, which claim to make none that isn't due.
claim never uses applier.carry_out except [
  applier.apply_live_settings,
  applier.leave_confirmed_settings,
]

// **A bad program.** The claim above would let a connection call those two, and so hang with the
// program. This one leaves them to the server's own tasks.
claim never uses applier.carry_out except [work_in_background, give_up]

// **Syncing.** What the machine was given is forgotten only by `sync`, which is refused in a trial.
claim never uses Machine.forget_given except [trial_commands.sync]

// **Signing in.** The claim above would let a stranger's connection call `sync`. This one leaves it
// to operators.
claim never uses Machine.forget_given except [talk.serve_operator]

// ## Starting and stopping

// The exit code is 2 for a bad option or schema, 3 if the data is in use, 4 if it's damaged, and 1
// for any other failure.
fn main() {
  system.private_file_modes()  // so that this machine's other users can't read what it saves
  options = cli.read<Options>("console")
  tokens = config.tokens_from_env("TOKENS")
  schema = load_schema(options.schema.path())
  folder: Path = options.data?.path() else "data"
  program = options.apply.map(path => Program(path.setting(), options.apply_timeout))

  // A trial may drop the very session that the server runs in, and still has to be undone.
  ignored: List<unix.SignalKind> = if program is none { [] } else { [:hup] }
  sockets.ignore_signals(ignored, () => {
    with saved_state.Store = database.open_in(folder, store_options),
        Machine = Progress(has_program: program is not none) {
      database.upkeep().run(() => serve(options.listen, schema, tokens, program))
    }
  })
}

fn load_schema(file: Path) -> Schema {
  schema_file.build(
    settings.json_file<List<schema_file.Declaration>>(file)
  ) catch Refusal(refused) {
    fail config.exit_error(2, "the schema is wrong: {refused.message}")
  }
}

fn serve(address: net.Address, schema: Schema, tokens: config.Tokens, program: Program?) {
  lifetime = Lifetime.begin()
  has_listened = listener.serve(
    address.host,
    address.port,
    talk.options,
    port => Console.line("listening on {address.line_with_port(port)}"),
    connection => talk.handle_connection(edit connection, schema, lifetime, tokens),
    talk.send_goodbye,
    background: () => work_in_background(lifetime, program),
  )
  if not has_listened { give_up(lifetime, program) }
}

// The machine may still have a trial, which could be the very reason that the server can't listen.
fn give_up(lifetime: Lifetime, program: Program?) {
  if program is some(given) { applier.leave_confirmed_settings(given, lifetime) }
  record_last_report(lifetime)
  tasks.quit(1)
}

fn work_in_background(lifetime: Lifetime, program: Program?) {
  _ = tasks.all(
    () => watchdog.keep_records(lifetime),
    () => if program is some(given) { applier.apply_live_settings(given, lifetime) },
  )

  record_last_report(lifetime)
}

// The last run may have left a report, and the watchdog isn't running.
fn record_last_report(lifetime: Lifetime) {
  _ = tasks.uncanceled(5s, () => watchdog.record_reports(lifetime))
}

// One operator's session, and what each command does to it. Every line of a reply ends in a
// newline, and none begins with `[`, which marks the prompt.
import server/saved_state
import ./commands { Command, Mode }
import ./draft { Draft }
import ./editing
import ./help
import ./machine { Machine }
import ./refusal { refusal, Refusal }
import ./schema_check
import ./schema { Schema }
import ./sent_ahead { SentAhead }
import ./state { database, save_change, State }
import ./tree { Place, Tree }
import ./trial_commands { StartedTrial }
import ./trials { Confirmation, Revision }
import ./uptime { Now, Lifetime }

const default_history_size = 20

// A trial's reply has to wait for the machine, if there's a program. That wait can't be in
// `respond`, which holds the saved state.
pub type Reply = ready(Text) | once_applied(StartedTrial)

pub type Session {
  operator: Text,
  pub readonly events_seen: Int,
  mode: Mode = :viewing,
  draft: Draft = Draft(),
  // What was live when she began the draft, or last saw its differences. It's none once she has
  // been answered from other settings.
  reviewed: Revision?,
  // The trial that her `confirm` means: the latest as of when she signed in, started one or asked
  // for `status`. A notice doesn't count, since it can cross with a line that she has already sent.
  known_trial: Int,
  pub readonly sent_ahead: SentAhead = SentAhead.nothing(),
  pub readonly has_quit: Bool = false,
}
  claim every method { @operator == old @operator }
  claim every method except [respond, run_line, run_command, diff, recall] {
    @reviewed == old @reviewed
  }

  claim every method except [respond, run_line, run_command, start_trial] {
    @known_trial == old @known_trial
  }

  claim every method except [respond, note_sent_ahead] { @sent_ahead == old @sent_ahead }

// Returns the session and its first words. They say what became of the latest trial, since she may
// be coming back after it cut her off.
pub fn begin(operator: Str, lifetime: Lifetime) -> (Session, Text) {
  (state, now) = (database.state(), lifetime.now())
  welcome = "Signed in as {operator}. Type `help` for the commands.\n"
  session = Session {
    operator,
    events_seen: state.event_count,
    reviewed: state.settings().revision(now),
    known_trial: state.settings().latest_trial_number(),
  }

  (session, welcome + trial_commands.brief_status(state.value, now))
}

// Returns a line for each event since the last call, apart from what she did herself.
pub fn Session.take_notices(edit self) -> Text {
  state = database.state()
  events = state.events_after(@events_seen).filter(event => event.operator() != @operator)
  @events_seen = state.event_count
  events.map(event => "* {event.line()}\n").join("")
}

pub fn Session.note_sent_ahead(edit self, lines: SentAhead) { @sent_ahead = lines }

pub fn Session.prompt(self) -> Text {
  match @mode {
    :viewing => "[view] "
    :editing([]) => "[edit] "
    :editing(place) => "[edit {place.join(" ")}] "
  }
}

pub fn Session.respond(edit self, schema: Schema, lifetime: Lifetime, line: [u8]) -> Reply {
  // A review is of the settings that were read for this line, and it's the reply that she gets.
  claim if @reviewed is not none and @reviewed != old @reviewed and not (old @draft).is_empty() {
    any saved_state.Database<State>.state(_) returned read_state {
      any Lifetime.now(_) returned now { @is_review(result, read_state.value, now) }
    }
  }

  // **Sending ahead.** Each line comes off the count, whatever it is, but not until it has been
  // run.
  claim before Session.run_line(running, _, _, _, _, _) { running.sent_ahead == old @sent_ahead }

  claim @sent_ahead.line_count == max((old @sent_ahead).line_count - 1, 0)

  state = database.state()
  reply = @run_line(schema, lifetime, state.value, lifetime.now(), line) catch Refusal(refused) {
    :ready("error: {refused.message}\n")
  }

  @sent_ahead.drop_line()
  reply
}

fn Session.run_line(
  edit self,
  schema: Schema,
  lifetime: Lifetime,
  state: State,
  now: Now,
  line: [u8],
) -> Reply {
  // **Reviewing.** Once a draft has edits, nothing counts as a review of it but a reply that lists
  // all of its differences.
  claim if @reviewed is not none and @reviewed != old @reviewed and not (old @draft).is_empty() {
    succeeds and @is_review(result, state, now)
  }

  // No review outlasts a line that was answered from other settings, whatever is live afterward.
  claim @reviewed is none or @reviewed == state.settings().revision(now)

  // The command that's run is the one that was found for her first word, in her current mode.
  claim before Session.run_command(command: run_as) {
    last commands.split(typed) returned split_words
      and typed == line
      and last commands.find(word, mode) returned found
      and split_words.first() == word
      and mode == old @mode
      and found == run_as
  }

  revision = state.settings().revision(now)
  @reviewed = if @draft.is_empty() or @reviewed == revision { revision } else { none }

  if help.parse_question(line) is some(question) {
    shown = @shown(state.settings().live(now).tree.value)
    return :ready(help.answer(question, @mode, schema, shown))
  }

  words = commands.split(line)
  command = commands.find(words.first() else return :ready(""), @mode)
  operands = words[1..]
  if not command.accepts(operands.size) { fail wrong_usage(command) }
  @run_command(schema, lifetime, state, now, command, operands)
}

// Whether `reply` lists all that the draft would change in the live settings, whatever the mode.
spec fn Session.is_review(self, reply: Reply, state: State, now: Now) -> Bool {
  live = state.settings().live(now).tree.value
  @reviewed == state.settings().revision(now)
    and reply is :ready(text)
    and tree.lists_differences(text, live, @draft.applied_to(live))
}

fn Session.run_command(
  edit self,
  schema: Schema,
  lifetime: Lifetime,
  state: State,
  now: Now,
  command: Command,
  operands: [Text],
) -> Reply {
  claim if succeeds and command is :diff | :recall {
    @is_review(result, state, now)
  } else {
    @reviewed == old @reviewed
  }

  claim command is :trial | :status or @known_trial == old @known_trial

  // **Syncing.** It leaves her mode, her draft and her review alone, promises no run that it hasn't
  // asked for, and never takes a live trial off the machine.
  claim if command is :sync { identical(self, old self) }
  claim if command is :sync and succeeds { Machine.forget_given called }
  claim before Machine.forget_given() {
    command is :sync and state.settings().running_trial(now) is none
  }

  // Only these commands save anything, and each in her own name. What goes on trial is her draft as
  // it stands, along with what she reviewed it against.
  claim before save_change(_, request) {
    match request {
      :start(proposal) => command is :trial
        and proposal.operator == old @operator
        and identical(proposal.draft, old @draft)
        and proposal.reviewed == old @reviewed
        and identical(proposal.schema, schema)
      :confirm(confirmation) => command is :confirm
        and confirmation.operator == old @operator
        and confirmation.trial == old @known_trial
        and confirmation.was_sent_ahead == ((old @sent_ahead).line_count > 0)
      :revert(by) => command is :revert and by == old @operator
      :record_lapse | :record_report(_) => false
    }
  }

  (version, revision) = (state.settings().live(now), state.settings().revision(now))
  live = version.tree.value

  // Where a command takes a place, these are the words that lead to it from the top.
  from_top = @mode.place() + operands
  match command {
    :configure | :top => @mode = :editing([])
    :descend => @mode = :editing(schema.section_or_item(from_top))
    :up => @mode = :editing(schema.parent_of(@mode.place()))
    :exit => @mode = :viewing
    :show => return :ready(@show(live, schema.place_of(from_top)))
    :set => editing.set(edit @draft, schema, from_top)
    :delete => editing.delete(edit @draft, schema, live, from_top)
    :diff => return :ready(@diff(live, revision))
    :check_draft => {
      schema_check.check_fit(schema, @draft.applied_to(live))
      return :ready("The draft has no problems.\n")
    }
    :discard => @draft = Draft()
    :trial => return @start_trial(schema, lifetime, operands)
    :confirm => return :ready(trial_commands.confirm(lifetime, @confirmation()))
    :revert => return :ready(trial_commands.revert(lifetime, @operator))
    :recall => return :ready(@recall(live, revision, state.reverted_draft(now)))
    :status => {
      @known_trial = state.settings().latest_trial_number()
      return :ready(trial_commands.status(state, now))
    }
    :sync => return :ready(trial_commands.sync(state.settings(), now))
    :help => return :ready(help.list_commands(@mode) + help.hint)
    :history => return :ready(list_history(operands))
    :quit => return :ready(@quit(live))
  }

  :ready("")
}

fn Session.shown(self, live: Tree) -> Tree {
  if @mode is :viewing { live } else { @draft.applied_to(live) }
}

fn Session.show(self, live: Tree, top: Place) -> Text {
  listing = tree.listing(@shown(live), top)
  if listing.is_empty() { "Nothing is set.\n" } else { listing }
}

fn Session.diff(edit self, live: Tree, revision: Revision) -> Text {
  @reviewed = revision
  differences = tree.differences(live, @draft.applied_to(live))
  if differences.is_empty() { "The draft changes nothing.\n" } else { differences }
}

fn Session.start_trial(edit self, schema: Schema, lifetime: Lifetime, operands: [Text]) -> Reply {
  [length] = operands else fail wrong_usage(:trial)
  started = trial_commands.start(schema, lifetime, @operator, @draft, @reviewed, length)
  @known_trial = started.number
  @draft = Draft()
  if Machine.has_program() { :once_applied(started) } else { :ready(started.usual_reply()) }
}

fn Session.confirmation(self) -> Confirmation {
  Confirmation {
    operator: @operator,
    trial: @known_trial,
    was_sent_ahead: @sent_ahead.has_next_line(),
  }
}

fn Session.recall(edit self, live: Tree, revision: Revision, take reverted: Draft?) -> Text {
  draft =
    reverted else fail refusal("the latest trial wasn't reverted, so there's nothing to recall")
  @check_nothing_to_lose(live)
  @draft = draft
  @diff(live, revision)
}

fn Session.check_nothing_to_lose(self, live: Tree) {
  if @draft.changes(live) {
    fail refusal("your draft would be lost, so `discard` it first")
  }
}

fn Session.quit(edit self, live: Tree) -> Text {
  @check_nothing_to_lose(live)
  @has_quit = true
  "Goodbye.\n"
}

fn wrong_usage(command: Command) -> Refusal { refusal("usage: {command.usage()}") }

fn list_history(operands: [Text]) -> Text {
  count: Size = match operands {
    [] => default_history_size
    [word]
      if word.parse_digits(10) is some(number) and Size.of(number) is some(size) and size > 0 =>
        size
    else => fail wrong_usage(:history)
  }

  events = database.state().latest_events(count)
  if events.is_empty() { return "There have been no trials.\n" }
  events.map(event => "{event.line()}\n").join("")
}

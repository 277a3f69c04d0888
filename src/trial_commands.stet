// The commands about trials and the machine. One that saves is answered only once that's on disk.
import error
import tasks
import time
import ./draft { Draft }
import ./machine { Machine }
import ./refusal { refusal, Refusal }
import ./schema { Schema }
import ./state { database, save_change, Proposal, Request, State }
import ./tree
import ./trials { Confirmation, Revision, Settings, Trial }
import ./uptime { Now, Lifetime }
import ./waiting { wait_until }
import ./watchdog

pub data StartedTrial { number: Int, length: Duration }

pub fn start(
  schema: Schema,
  lifetime: Lifetime,
  operator: Str,
  draft: Draft,
  reviewed: Revision?,
  length_word: Str,
) -> StartedTrial {
  length = time.parse_duration(length_word) else fail bad_length()
  if length <= 0s { fail bad_length() }
  number = save(lifetime, :start(Proposal { schema, draft, reviewed, operator, length }))
  StartedTrial { number, length }
}

pub fn StartedTrial.usual_reply(self) -> Text {
  limit = time.format_duration(@length)
  "Trial {@number} is live. It will be reverted unless you confirm it within {limit}.\n"
}

// Waits until the machine has accepted the trial or the trial is over, and returns the reply.
pub fn StartedTrial.wait_for_reply(self, lifetime: Lifetime) -> Text {
  tasks.cancel_when(
    () => wait_until(lifetime, (settings, now) => @is_settled(settings, now)),
    () => { _ = Signal.wait_for_term() },
  )
  if not @is_settled(database.state().settings(), lifetime.now()) {
    return "error: the server was told to stop before trial {@number} was applied\n"
  }

  verdict = Machine.verdict()
  if verdict.accepts(@number) { return @usual_reply() }

  // The history has the trial's end before she hears of it, unless no write works. Then the
  // watchdog logs that, and keeps trying.
  watchdog.record_lapse(lifetime) catch _ {}
  if verdict is :rejected(trial, why) and trial == @number {
    return "error: trial {@number} couldn't be applied: {why}\n"
  }

  "error: trial {@number} was reverted before it was applied\n"
}

fn StartedTrial.is_settled(self, settings: Settings, now: Now) -> Bool {
  now.verdict.accepts(@number) or settings.running_trial(now)?.version.number != @number
}

fn bad_length() -> Refusal {
  refusal("a trial needs a length of time, such as 90s, 5m or 1h30m")
}

pub fn confirm(lifetime: Lifetime, confirmation: Confirmation) -> Text {
  number = save(lifetime, :confirm(confirmation))
  "Trial {number} is confirmed.\n"
}

pub fn revert(lifetime: Lifetime, operator: Str) -> Text {
  number = save(lifetime, :revert(operator))
  "Trial {number} is reverted.\n"
}

pub fn sync(settings: Settings, now: Now) -> Text {
  // **Syncing.** It's accepted just when there's a program, there has been a trial and none is
  // live. It makes a run due just when it's accepted.
  claim succeeds
    == (now.has_program
      and settings.latest_trial_number() > 0
      and settings.running_trial(now) is none)
  claim if succeeds { Machine.forget_given called } else { Machine.forget_given never called }

  if not now.has_program { fail refusal("this server has no program to apply settings") }
  if not settings.revision(now).has_had_trial() {
    fail refusal("there are no settings to apply yet")
  }

  // The confirmed settings would take the trial's place on the machine while it's still live.
  if settings.running_trial(now) is some(trial) {
    fail refusal("trial {trial.version.number} has to be confirmed or reverted first")
  }

  Machine.forget_given()
  "The settings will be applied again.\n"
}

fn save(lifetime: Lifetime, request: Request) -> Int {
  save_change(lifetime, request) catch error.Error(failure) {
    Log.line("can't save a change: {failure}")
    if failure.had_no_effect() {
      fail refusal("that couldn't be saved, so nothing has changed")
    }

    fail refusal("that may not have been saved, so check `status`")
  }
}

pub fn status(state: State, now: Now) -> Text {
  warning = Machine.warning(state.settings().revision(now))
  trial = state.settings().running_trial(now) else return no_trial(state) + warning
  "{time_left(trial, now)}:\n"
    + tree.differences(state.settings().confirmed.tree.value, trial.version.tree.value)
    + warning
}

// This is short whatever the trial changes, since it comes before she can confirm or revert.
pub fn brief_status(state: State, now: Now) -> Text {
  warning = Machine.warning(state.settings().revision(now))
  trial = state.settings().running_trial(now) else return no_trial(state) + warning
  "{time_left(trial, now)}. `status` lists what it changes.\n{warning}"
}

fn no_trial(state: State) -> Text {
  latest = state.latest_events(1).map(event => "Latest: {event.line()}\n").join("")
  "No trial is running.\n{latest}"
}

fn time_left(trial: Trial, now: Now) -> Text {
  left = time.format_duration((trial.ends - now.uptime).round_up(1s))
  "Trial {trial.version.number} is live, and {trial.owner} has {left} left to confirm it"
}

// The saved data, and the rules that every change to it has to follow.
import server/rules
import server/saved_state
import server/store
import ./draft { Draft }
import ./history { Event, Reason }
import ./refusal { refusal }
import ./schema { Schema }
import ./trials { Revision, Settings }
import ./uptime { Now, Run }

const max_events = 100_000  // Older ones are dropped.

pub type State {
  pub readonly settings: Settings = Settings(),

  // The latest trial's edits, unless it was confirmed. Each field here is saved as one row, and
  // a row has no room for this as well as the two trees in `settings`.
  unconfirmed_draft: Frozen<Draft>? = none,

  events: store.Table<Int, Event> = store.Table(),  // They're numbered from 1.
  pub readonly event_count: Int = 0,                // It includes those that were dropped.
}

pub State is store.Tables

pub const database = saved_state.Database<State>.new()

// Starting a trial writes two trees and a draft, which come to about 70 MB at their largest.
pub const store_options: saved_state.Options = saved_state.Options { max_change_bytes: 128 << 20 }

pub State is saved_state.Stored {
  // This runs after every change, and nothing is saved if a rule is broken.
  fn rules(before: State, after: State, edit tx: saved_state.Tx) {
    first_event = after.events.get(before.event_count + 1)
    trial = before.settings.trial

    is_confirmed = trial is some(kept) and first_event?.action == :confirmed(kept.owner)
    expected = if is_confirmed { trial?.version } else { before.settings.confirmed }
    tx.guard_rule(
      "the confirmed settings change just when a trial's owner confirms it",
      expected == after.settings.confirmed,
    )

    is_explained = first_event is some(event)
      and event.trial == trial?.version.number
      and event.action is :confirmed(_) | :reverted(_)
    tx.guard_rule(
      "a trial can't end without a record of why",
      trial is none or trial == after.settings.trial or is_explained,
    )
  }
}

// ## Trials

// A draft that `operator` wants to try, and the settings that she reviewed it against.
pub data Proposal {
  schema: read Schema,
  draft: read Draft,
  reviewed: Revision,
  operator: Str,
  length: Duration,
}

pub type Request = start(Proposal) | confirm(by: Str) | revert(by: Str) | record_lapse

// Every change is saved through here. Returns the latest trial's number, once that's on disk.
pub fn save_change(run: Run, request: Request) -> Int {
  database.change(rules.no_caller(), (state, tx) => {
    if request is :revert(_) | :record_lapse { tx.allow_when_full() }

    // The time is read inside the change, so that waiting for a turn can't make a late one count.
    state.apply(request, run.now(), tx.now)
    state.settings.trial_count
  })
}

// `now` is what a trial is measured by, and `at` is the date for the history. If this fails, the
// store drops its edits.
fn State.apply(edit self, request: Request, now: Now, at: Moment) {
  @revert_if_lapsed(now, at)
  match request {
    :start(proposal) => @start_trial(proposal, now, at)
    :confirm(operator) => @confirm_trial(operator, now, at)
    :revert(operator) => @revert_trial(:requested(operator), at)
    :record_lapse => {}
  }
}

fn State.start_trial(edit self, proposal: Proposal, now: Now, at: Moment) {
  Proposal { schema, draft, reviewed, operator, length } = proposal
  if @settings.trial is none and reviewed != @settings.revision(now) {
    fail refusal("the live settings changed under your draft, so review `diff` first")
  }

  trial = @settings.start(schema, draft, operator, length, now)
  @unconfirmed_draft = Frozen.of(draft)
  @record(Event { at, trial, action: :started(operator, length) })
}

fn State.confirm_trial(edit self, operator: Str, now: Now, at: Moment) {
  trial = @settings.confirm(operator, now)
  @unconfirmed_draft = none
  @record(Event { at, trial, action: :confirmed(operator) })
}

fn State.revert_trial(edit self, take reason: Reason, at: Moment) {
  trial = @settings.revert()
  @record(Event { at, trial, action: :reverted(reason) })
}

fn State.revert_if_lapsed(edit self, now: Now, at: Moment) {
  if @settings.trial?.lapse(now) is some(reason) { @revert_trial(reason, at) }
}

// Returns the latest trial's edits if it was reverted, so that they can be mended and tried again.
pub fn State.reverted_draft(self, now: Now) -> Draft? {
  if @settings.running_trial(now) is not none { return none }
  (try @unconfirmed_draft).value
}

// ## History

fn State.record(edit self, take event: Event) {
  @event_count += 1
  @events.insert(@event_count, event)
  @events.remove(@event_count - max_events)
}

// Returns the events after the first `count`, oldest first.
pub fn State.events_after(self, count: Int) -> List<Event> { @events.all().after(count).values() }

// Returns the latest `count` events, or as many as there are, oldest first.
pub fn State.latest_events(self, count: Size) -> List<Event> { @events_after(@event_count - count) }

// The saved data, and the rules that every change to it has to follow.
import server/rules
import server/saved_state
import server/store
import ./draft { Draft }
import ./history { Event, Reason, RestoreReport }
import ./machine { Machine }
import ./refusal { refusal }
import ./schema_check
import ./schema { Schema }
import ./tree { Place, Tree }
import ./trials { Confirmation, Revision, Settings, Trial }
import ./uptime { Now, Lifetime }

const max_events = 100_000  // Older ones are dropped.

// Each field here is saved as one row, which is written whole whenever it changes.
pub type State {
  // Read these two through `settings`. A revert is noted beside the trees, so that saving it takes
  // only a few bytes.
  saved_settings: Settings = Settings(),
  is_trial_reverted: Bool = false,

  // The latest trial's edits, unless it was confirmed. A row has no room for this as well as the
  // two trees.
  unconfirmed_draft: Frozen<Draft>? = none,

  events: store.Table<Int, Event> = store.Table(),  // They're numbered from 1.
  pub readonly event_count: Int = 0,                // It includes those that were dropped.
}

pub State is store.Tables { saved_settings as "settings" }

pub fn State.settings(self) -> Settings {
  var settings = @saved_settings
  if @is_trial_reverted { settings.revert() }
  settings
}

fn State.set_settings(edit self, take settings: Settings) {
  @saved_settings = settings
  @is_trial_reverted = false
}

pub const database = saved_state.Database<State>.new()

// Starting a trial writes two trees and a draft, which come to about 70 MB at their largest.
pub const store_options: saved_state.Options = saved_state.Options { max_change_bytes: 128 << 20 }

pub State is saved_state.Stored {
  // This runs after every change, and nothing is saved if a rule is broken.
  fn rules(before: State, after: State, edit tx: saved_state.Tx) {
    has_new_event = after.event_count > before.event_count
    first_event = if has_new_event { after.events.get(before.event_count + 1) } else { none }
    trial = before.settings().trial

    is_confirmed = trial is some(kept) and first_event?.action == :confirmed(kept.owner)
    expected = if is_confirmed { trial?.version } else { before.settings().confirmed }
    kept_confirmed = tx.keeps_rule(
      "the confirmed settings change just when a trial's owner confirms it",
      expected == after.settings().confirmed,
    )
    proved require kept_confirmed

    is_explained = first_event is some(event)
      and event.trial == trial?.version.number
      and event.action is :confirmed(_) | :reverted(_)
    kept_explained = tx.keeps_rule(
      "a trial can't end without a record of why",
      trial is none or trial == after.settings().trial or is_explained,
    )
    proved require kept_explained

    is_only_added_to = after.events.all_changes(before.events, (number, old_event, new_event) => {
      old_event is none or (new_event is none and number <= after.event_count - max_events)
    })

    kept_history = tx.keeps_rule("an event is never edited, or dropped early", is_only_added_to)
    proved require kept_history
  }
}

// ## Trials

// A draft that `operator` wants to try, and the settings that she reviewed it against.
pub data Proposal {
  schema: read Schema,
  draft: read Draft,
  reviewed: Revision?,
  operator: Str,
  length: Duration,
}

pub type Request =
  | start(Proposal)
  | confirm(Confirmation)
  | revert(by: Str)
  | record_lapse
  | record_report(RestoreReport)

// Undoing a trial has to work even when the disk is full or memory is short, and so does telling
// the operators that it didn't reach the machine.
fn Request.may_use_reserve(self) -> Bool { self is :revert(_) | :record_lapse | :record_report(_) }

// Every change is saved through here. Returns the latest trial's number, once that's on disk.
pub fn save_change(lifetime: Lifetime, request: Request) -> Int {
  // Nothing goes around `apply` to add an event or to change the settings.
  claim never uses State.record except [State.apply]
  claim never uses State.set_settings except [State.apply]

  // A trial's verdict is final, so one that comes during the wait for a turn can't undo this one.
  (has_program, verdict) = (Machine.has_program(), Machine.verdict())
  database.change(rules.no_caller(), (state, tx) => {
    // The time is read inside the change, so that waiting for a turn can't make a late one count.
    claim before State.apply(now: now) {
      last Lifetime.now_with returned read_now and read_now == now
    }

    // What's applied is what was asked for, once.
    claim before State.apply(request: applied) { identical(applied, request) }
    claim State.apply.calls.size == 1

    if request.may_use_reserve() { tx.allow_when_full() }
    state.apply(request, lifetime.now_with(has_program, verdict), tx.now)
    state.settings().latest_trial_number()
  })
}

// `now` is what a trial is measured by, and `at` is the date for the history. If this fails, the
// store drops its edits.
fn State.apply(edit self, request: Request, now: Now, at: Moment) {
  spec earlier = (old self).settings()
  spec was_running = earlier.trial is some(trial) and is_running(trial, now)
  spec is_left_alone =
    earlier.trial is none or (was_running and request is :record_lapse | :record_report(_))
  claim @settings().follows(earlier)

  // **Confirming.** It works exactly for the trial that she means, if that's her own, in time and
  // accepted by the machine, unless it was sent ahead. Nothing else changes the confirmed settings.
  claim if request is :confirm(confirmation) {
    succeeds
      == (was_running
        and earlier.trial?.owner == confirmation.operator
        and earlier.trial?.version.number == confirmation.trial
        and (not now.has_program or now.verdict == :accepted(confirmation.trial))
        and not confirmation.was_sent_ahead)
  }

  claim if succeeds and request is :confirm(_) {
    identical(some(@settings().confirmed), earlier.trial?.version)
  } else {
    identical(@settings().confirmed, earlier.confirmed)
  }

  // **Restoring.** A running trial can always be reverted, and one that's over can always be
  // cleared away. A trial that stays keeps its tree and its deadline.
  claim if request is :revert(_) { succeeds == was_running }
  claim if request is :record_lapse | :record_report(_) { succeeds }
  claim if succeeds and request is not :start(_) {
    if is_left_alone {
      identical(@settings().trial, earlier.trial)
    } else {
      @settings().trial is none
    }
  }

  // The store's reserve is small, so a change that may use it writes no row that holds a tree.
  claim if request.may_use_reserve() {
    identical(@saved_settings, old @saved_settings)
      and identical(@unconfirmed_draft, old @unconfirmed_draft)
  }

  // **Starting.** A trial is just what was asked for, on top of just what was reviewed.
  claim if succeeds and request is :start(proposal) {
    not was_running
      and proposal.reviewed == earlier.revision(now)
      and @settings().trial is some(trial)
      and is_trial_of(trial, proposal, earlier.confirmed.tree.value, now)
  }

  // **The history.** It gets one event for a trial's end and one for a start or a report, and each
  // is true.
  claim if succeeds {
    endings = if is_left_alone { 0 } else { 1 }
    others = if request is :start(_) | :record_report(_) { 1 } else { 0 }
    @event_count == old @event_count + endings + others
  }

  claim if succeeds and not is_left_alone and earlier.trial is some(trial) {
    @events.row(old @event_count + 1) is some(event)
      and event.at == at
      and is_true_ending(event, trial, request, now)
  }

  claim if succeeds and request is :start(proposal) {
    @events.row(@event_count) is some(event)
      and event.at == at
      and event.trial == @settings().trial?.version.number
      and event.action is :started(by, length)
      and by == proposal.operator
      and length == proposal.length
  }

  claim if request is :record_report(report) {
    @events.row(@event_count) is some(event)
      and event.at == at
      and event.action == :restoring(report)
  }

  @revert_if_lapsed(now, at)
  match request {
    :start(proposal) => @start_trial(proposal, now, at)
    :confirm(confirmation) => @confirm_trial(confirmation, now, at)
    :revert(operator) => @revert_trial(:requested(operator), at)
    :record_lapse => {}
    :record_report(report) =>
      @record(Event { at, trial: @settings().latest_trial_number(), action: :restoring(report) })
  }
}

fn State.start_trial(edit self, proposal: Proposal, now: Now, at: Moment) {
  Proposal { schema, draft, reviewed, operator, length } = proposal
  var settings = @settings()
  if settings.trial is none and reviewed != settings.revision(now) {
    fail refusal("the live settings changed under your draft, so review `diff` first")
  }

  trial = settings.start(schema, draft, operator, length, now)
  @set_settings(settings)
  @unconfirmed_draft = Frozen.of(draft)
  @record(Event { at, trial, action: :started(operator, length) })
}

fn State.confirm_trial(edit self, confirmation: Confirmation, now: Now, at: Moment) {
  var settings = @settings()
  trial = settings.confirm(confirmation, now)
  @set_settings(settings)
  @unconfirmed_draft = none
  @record(Event { at, trial, action: :confirmed(confirmation.operator) })
}

fn State.revert_trial(edit self, take reason: Reason, at: Moment) {
  trial = @settings().trial?.version.number else fail refusal("no trial is running")
  @is_trial_reverted = true
  @record(Event { at, trial, action: :reverted(reason) })
}

fn State.revert_if_lapsed(edit self, now: Now, at: Moment) {
  if @settings().trial?.lapse(now) is some(reason) { @revert_trial(reason, at) }
}

// Returns the latest trial's edits if it was reverted, so that they can be mended and tried again.
pub fn State.reverted_draft(self, now: Now) -> Draft? {
  if @settings().running_trial(now) is not none { return none }
  (try @unconfirmed_draft).value
}

// ## History

fn State.record(edit self, take event: Event) {
  @event_count += 1
  @events.insert(@event_count, event)
  @events.remove(@event_count - max_events)
}

// Returns the events after the first `count`, oldest first.
pub fn State.events_after(self, count: Int) -> List<Event> { @events.all().after(count).values() }

// Returns the latest `count` events, or as many as there are, oldest first.
pub fn State.latest_events(self, count: Size) -> List<Event> { @events_after(@event_count - count) }

// ## Terms for the claims
// These say again what src/trials.stet works out, so that a slip there can't hide in both.

spec fn is_running(trial: Trial, now: Now) -> Bool {
  trial.lifetime_id == now.lifetime_id and now.uptime < trial.ends and not is_rejected(trial, now)
}

spec fn is_rejected(trial: Trial, now: Now) -> Bool {
  now.verdict is :rejected(number, _) and number == trial.version.number
}

spec fn is_trial_of(trial: Trial, proposal: Proposal, confirmed: Tree, now: Now) -> Bool {
  tried = trial.version.tree.value
  trial.owner == proposal.operator
    and trial.lifetime_id == now.lifetime_id
    and trial.ends == now.uptime + proposal.length
    and schema_check.has_declared_targets(proposal.schema, tried)
    and every place: Place { tried.get(place) == proposal.draft.entry(confirmed, place) }
}

spec fn is_true_ending(event: Event, trial: Trial, request: Request, now: Now) -> Bool {
  event.trial == trial.version.number and match event.action {
    :confirmed(by) =>
      request is :confirm(confirmation) and confirmation.operator == by and is_running(trial, now)
    :reverted(:requested(by)) =>
      request is :revert(operator) and operator == by and is_running(trial, now)
    :reverted(:expired) => trial.lifetime_id == now.lifetime_id
      and now.uptime >= trial.ends
      and not is_rejected(trial, now)
    :reverted(:restarted) => trial.lifetime_id != now.lifetime_id
    :reverted(:rejected(why)) => now.verdict == :rejected(trial.version.number, why)
    :started(_, _) | :restoring(_) => false
  }
}

import ./examples { draft_with, example_schema }
import ./refusal { Refusal }

const epoch = Moment.epoch()
const by_ann = Confirmation { operator: "ann", trial: 1, was_sent_ahead: false }

fn at(uptime: Duration) -> Now {
  Now { lifetime_id: "first", uptime, has_program: false, verdict: :none_yet }
}

fn start_at(edit state: State, uptime: Duration) -> Int {
  (schema, draft) = (example_schema(), draft_with(["interface eth0"]))
  reviewed = state.settings().revision(at(uptime))
  proposal = Proposal { schema, draft, reviewed, operator: "ann", length: 1m }
  apply_at(edit state, :start(proposal), uptime)
}

fn apply_at(edit state: State, request: Request, uptime: Duration) -> Int {
  state.apply(request, at(uptime), epoch)
  state.settings().latest_trial_number()
}

// Returns whether the rules allow this edit while Ann's trial is running.
fn is_allowed(make_edit: fn(edit State) -> Int fails Refusal) -> Bool {
  var before = State {}
  expect start_at(edit before, 0s) == 1

  var after = copy before, tx = saved_state.fake_tx("", epoch)
  _ = make_edit(edit after)
  saved_state.run_rules(before, after, edit tx)
  tx.broken_rule is none
}

// These two end the trial and leave the history alone.
fn revert_quietly(edit state: State) -> Int {
  if each(true, false) { state.is_trial_reverted = true } else { state.saved_settings.revert() }
  1
}

fn confirm_quietly(edit state: State) -> Int { state.saved_settings.confirm(by_ann, at(1s)) }

test "the rules allow each way in which a trial ends" {
  expect is_allowed(state => apply_at(edit state, :confirm(by_ann), 1s))
  expect is_allowed(state => apply_at(edit state, :revert("bo"), 1s))
  expect is_allowed(state => apply_at(edit state, :record_lapse, 1m))
  expect is_allowed(state => start_at(edit state, 1m))
}

test "the rules refuse an ending that's unrecorded, or recorded wrongly" {
  expect not is_allowed(state => revert_quietly(edit state))
  expect not is_allowed(state => confirm_quietly(edit state))
  expect not is_allowed(state => {
    state.record(Event { at: epoch, trial: 1, action: :reverted(:expired) })
    confirm_quietly(edit state)
  })

  expect not is_allowed(state => {
    state.record(Event { at: epoch, trial: 1, action: :confirmed("ann") })
    revert_quietly(edit state)
  })
}

test "the rules refuse to edit an event, or to drop it early" {
  expect not is_allowed(state => {
    state.events.put(1, Event { at: epoch, trial: 1, action: :started("bo", 1m) })
    1
  })

  expect not is_allowed(state => {
    state.events.remove(1)
    1
  })
}

test "a trial is reverted only once" {
  var state = State {}
  expect start_at(edit state, 0s) == 1 and apply_at(edit state, :revert("bo"), 1s) == 1
  expect apply_at(edit state, :revert("bo"), 2s) fails Refusal { message: "no trial is running" }
}

test "a new trial first records the one that has lapsed" {
  var state = State {}
  expect start_at(edit state, 0s) == 1 and start_at(edit state, 1m) == 2
  expect state.latest_events(2).map(event => event.action)
    == [:reverted(:expired), :started("ann", 1m)]
}

test "a rejected trial is recorded as that, even if its deadline has passed since" {
  var state = State {}
  expect start_at(edit state, 0s) == 1
  now = Now { ..at(each(1s, 1h)), has_program: true, verdict: :rejected(1, "timed out") }
  state.apply(:record_lapse, now, epoch)
  expect state.latest_events(1)[0].line().ends_with("reverted: it couldn't be applied: timed out")
}

fn with_events(count: Int) -> State {
  var state = State {}
  for trial in 1..=count {
    state.record(Event { at: epoch, trial, action: :reverted(:expired) })
  }

  state
}

test "the latest events come oldest first" {
  state = with_events(3)
  expect state.latest_events(0).is_empty()
  expect state.latest_events(2).map(event => event.trial) == [2, 3]
  expect state.latest_events(9).map(event => event.trial) == [1, 2, 3]
}

test "a history of 100,000 events drops its oldest for a new one" {
  before = with_events(100_000)
  var after = copy before, tx = saved_state.fake_tx("", epoch)
  expect start_at(edit after, 0s) == 1
  events = after.latest_events(100_001)
  expect events.size == 100_000 and events[0].trial == 2

  saved_state.run_rules(before, after, edit tx)
  expect tx.broken_rule is none
}

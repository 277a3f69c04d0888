fn with_events(count: Int) -> State {
  var state = State {}
  for trial in 1..=count {
    state.record(Event { at: Moment.epoch(), trial, action: :reverted(:expired) })
  }

  state
}

test "the latest events come oldest first" {
  state = with_events(3)
  expect state.latest_events(0).is_empty()
  expect state.latest_events(2).map(event => event.trial) == [2, 3]
  expect state.latest_events(9).map(event => event.trial) == [1, 2, 3]
}

test "a full history drops its oldest event" {
  events = with_events(max_events + 1).latest_events(max_events + 1)
  expect events.size == max_events and events[0].trial == 2
}

// The saved data, and the rules that every change to it has to follow.
import server/saved_state
import server/store
import ./history { Event }
import ./tree { Tree }

const max_events = 100_000  // Older ones are dropped.

pub type State {
  pub readonly live: Tree = Map(),
  events: store.Table<Int, Event> = store.Table(),  // They're numbered from 1.
  pub readonly event_count: Int = 0,                // It includes those that were dropped.
}

pub State is store.Tables

pub const database = saved_state.Database<State>.new()

pub State is saved_state.Stored {
  fn rules(_before: State, _after: State, edit _tx: saved_state.Tx) {}
}

fn State.record(edit self, take event: Event) {
  @event_count += 1
  @events.insert(@event_count, event)
  @events.remove(@event_count - max_events)
}

// Returns the latest `count` events, or as many as there are, oldest first.
pub fn State.latest_events(self, count: Size) -> List<Event> {
  @events.all().after(@event_count - count).values()
}

// Records each trial that runs out of time or is cut short by a restart. Such a trial has already
// stopped being live, so a full disk delays only the record.
import tasks
import ./state { database, save_change }
import ./uptime { Run }

const retry_delay = 5s

pub fn record_lapsed_trials(run: Run) {
  claim before save_change(_, request) { request is :record_lapse }
  claim never uses network

  while not tasks.is_canceled() {
    wait_or_record(run) catch e {
      Log.line("can't record the end of a trial yet: {e}")
      _ = tasks.sleep(retry_delay)
    }
  }
}

fn wait_or_record(run: Run) {
  (event_count, time_left) =
    database.state().read(state => (state.event_count, state.settings().time_to_lapse(run.now())))
  if time_left > 0s {
    news = database.watch(state => state.event_count != event_count)
    _ = news.key.wait_until(time_left, () => news.is_due())
    return
  }

  _ = save_change(run, :record_lapse)
}

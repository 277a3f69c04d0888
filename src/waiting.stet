// Waits for what a save, a trial's deadline, a `sync` or the end of a run may bring about.
import tasks
import ./machine
import ./state { database }
import ./trials { Settings }
import ./uptime { Now, Lifetime }

const poll_interval = 100ms  // while the store can't be watched

// Returns once `is_done` is true, or the task is canceled.
pub fn wait_until(lifetime: Lifetime, is_done: fn(Settings, Now) -> Bool) {
  while not tasks.is_canceled() {
    event_count = database.state().event_count
    watch = some(database.watch(state => state.event_count != event_count)) catch _ { none }
    (settings, now) = (database.state().settings(), lifetime.now())
    if is_done(settings, now) { return }

    news = watch else {
      _ = tasks.sleep(poll_interval)
      continue
    }

    time_left = settings.running_trial(now).map(trial => trial.ends - now.uptime) else forever
    _ = tasks.cancel_on_wake(
      machine.changed,
      () => news.key.wait_until(time_left, () => news.is_due()),
    )
  }
}

// Records each trial that runs out of time, is rejected by the machine or is cut short by a
// restart. Such a trial has already stopped being live, so a full disk delays only the record.
import tasks
import ./state { save_change }
import ./uptime { Run }
import ./waiting { wait_until }

const retry_delay = 5s

pub fn record_lapsed_trials(run: Run) {
  claim before save_change(_, request) { request is :record_lapse }
  claim never uses network

  while not tasks.is_canceled() {
    wait_and_record(run) catch e {
      Log.line("can't record the end of a trial yet: {e}")
      _ = tasks.sleep(retry_delay)
    }
  }
}

fn wait_and_record(run: Run) {
  wait_until(run, (settings, now) => settings.trial?.lapse(now) is not none)
  if not tasks.is_canceled() { record_lapse(run) }
}

pub fn record_lapse(run: Run) {
  claim before save_change(_, request) { request is :record_lapse }

  _ = save_change(run, :record_lapse)
}

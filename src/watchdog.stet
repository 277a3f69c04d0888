// Records each trial that runs out of time, is rejected by the machine or is cut short by a
// restart. Such a trial has already stopped being live, so a full disk delays only the record.
// It also records the reports about restoring, so that the program's runs never wait for the disk.
import tasks
import ./machine { Machine }
import ./state { database, save_change }
import ./trials { Settings }
import ./uptime { Now, Lifetime }
import ./waiting { wait_until }

const retry_delay = 5s

pub fn keep_records(lifetime: Lifetime) {
  claim before save_change(_, request) { request is :record_lapse | :record_report(_) }
  claim never uses network

  while not tasks.is_canceled() {
    wait_until(
      lifetime,
      (settings, now) => has_lapsed(settings, now) or Machine.next_report() is not none,
    )
    if not tasks.is_canceled() and not catch_up(lifetime) { _ = tasks.sleep(retry_delay) }
  }
}

fn has_lapsed(settings: Settings, now: Now) -> Bool { settings.trial?.lapse(now) is not none }

// Returns false if a record couldn't be saved.
fn catch_up(lifetime: Lifetime) -> Bool {
  if has_lapsed(database.state().settings(), lifetime.now()) {
    record_lapse(lifetime) catch e {
      Log.line("can't record the end of a trial yet: {e}")
      return false
    }
  }

  record_reports(lifetime)
}

// Returns false if one couldn't be saved.
pub fn record_reports(lifetime: Lifetime) -> Bool {
  claim before save_change(_, request) { request is :record_report(_) }
  claim never uses network

  while Machine.next_report() is some(report) {
    // A save that a shutdown canceled might go through, and then be made again.
    _ = as_cleanup(() => save_change(lifetime, :record_report(report))) catch e {
      Log.line("can't record how restoring went yet: {e}")
      return false
    }

    Machine.drop_report()
  }

  true
}

pub fn record_lapse(lifetime: Lifetime) {
  claim before save_change(_, request) { request is :record_lapse }

  _ = save_change(lifetime, :record_lapse)
}

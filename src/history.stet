// What the history records about trials and restoring, and how it's worded.
import time

// Why a trial was undone.
pub type Reason = expired | restarted | requested(by: Text) | rejected(why: Text)

// How a row of failures to apply the confirmed settings began or ended.
pub type RestoreReport = failed(why: Text) | worked

pub type Action =
  | started(by: Text, length: Duration)
  | confirmed(by: Text)
  | reverted(Reason)
  | restoring(RestoreReport)

// For an event about restoring, `trial` is just the latest trial's number.
pub data Event { at: Moment, trial: Int, action: Action }

// Returns the operator who caused the event, if one did.
pub fn Event.operator(self) -> Str? {
  match @action {
    :started(by, _) | :confirmed(by) | :reverted(:requested(by)) => by
    :reverted(:expired | :restarted | :rejected(_)) | :restoring(_) => none
  }
}

pub fn Event.line(self) -> Text {
  what: Text = match @action {
    :started(by, length) => "started by {by}, for {time.format_duration(length)}"
    :confirmed(by) => "confirmed by {by}"
    :reverted(:expired) => "reverted: it wasn't confirmed in time"
    :reverted(:restarted) => "reverted: the server restarted before it was confirmed"
    :reverted(:requested(by)) => "reverted: {by} asked for that"
    :reverted(:rejected(why)) => "reverted: it couldn't be applied: {why}"
    :restoring(:failed(why)) => return "{@at} confirmed settings couldn't be applied: {why}"
    :restoring(:worked) => return "{@at} confirmed settings were applied after all"
  }

  "{@at} trial {@trial} {what}"
}

expect Event { at: Moment.epoch(), trial: 3, action: :started("ann", 5m) }.line()
  == "1970-01-01T00:00:00.000Z trial 3 started by ann, for 5m0s"

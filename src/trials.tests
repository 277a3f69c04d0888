import ./examples { draft_with, example_schema, place_of, tree_with }
import ./refusal { Refusal }

fn at(uptime: Duration, lifetime_id: Str = "first") -> Now {
  Now { lifetime_id, uptime, has_program: false, verdict: :none_yet }
}

fn confirm_by(operator: Str, trial: Int) -> Confirmation {
  Confirmation { operator, trial, was_sent_ahead: false }
}

const first_lines: [Str] = ["interface eth0", "system ssh interface eth0"]

// Ann's first trial has been confirmed.
fn confirmed_once() -> Settings {
  var settings = Settings()
  expect settings.start(example_schema(), draft_with(first_lines), "ann", 10s, at(0s)) == 1
  expect settings.confirm(confirm_by("ann", 1), at(1s)) == 1
  settings
}

// Her second runs from 100 s to 160 s.
fn on_trial() -> Settings {
  var settings = confirmed_once()
  draft = draft_with(["system ssh port 2222"])
  expect settings.start(example_schema(), draft, "ann", 1m, at(100s)) == 2
  settings
}

test "a trial is live until its deadline, and only in the lifetime that began it" {
  settings = on_trial()
  expect settings.live(at(160s - 1us)).tree.size == 3
  expect settings.live(each(at(160s), at(24h * 9999), at(101s, "second"))).tree.value
    == tree_with(first_lines)
}

test "only its owner confirms a trial, and only in time" {
  var settings = on_trial()
  expect settings.confirm(confirm_by("bo", 2), at(101s)) fails Refusal {
    message: "only ann can confirm this trial",
  }

  expect settings.confirm(confirm_by("ann", 2), at(160s)) fails Refusal {
    message: "no trial is running",
  }

  expect settings.confirm(confirm_by("ann", 2), at(101s, "second")) fails Refusal { .. }
  expect settings.confirm(confirm_by("ann", each(1, 3)), at(101s)) fails Refusal { .. }
  expect settings.confirm(confirm_by("ann", 2), at(160s - 1us)) == 2
  expect settings.live(at(1h, "second")).tree.size == 3
}

test "a trial can be confirmed only once the machine has accepted that very one" {
  var settings = on_trial()
  waiting = Now {
    ..at(101s),
    has_program: true,
    verdict: each(:none_yet, :accepted(1), :rejected(1, "timed out")),
  }

  expect settings.confirm(confirm_by("ann", 2), waiting) fails Refusal {
    message: "trial 2 is still being applied",
  }

  rejected = Now { ..waiting, verdict: :rejected(2, "timed out") }
  expect settings.live(rejected).tree.value == tree_with(first_lines)
  expect settings.confirm(confirm_by("ann", 2), rejected) fails Refusal {
    message: "no trial is running",
  }

  expect settings.confirm(confirm_by("ann", 2), Now { ..waiting, verdict: :accepted(2) }) == 2
}

test "having been sent ahead is the last reason to refuse a confirm" {
  var settings = on_trial()
  for (operator, number, now, reason) in [
    ("ann", 2, at(160s), "no trial is running"),
    ("ann", 2, Now { ..at(101s), has_program: true }, "is still being applied"),
    ("bo", 2, at(101s), "only ann can confirm"),
    ("ann", 1, at(101s), "began on another connection"),
    ("ann", 2, at(101s), "was sent before trial 2 was live"),
  ] {
    confirmation = Confirmation { operator, trial: number, was_sent_ahead: true }
    expect settings.confirm(confirmation, now) fails Refusal(refused)
      and refused.message.contains(reason)
  }
}

test "there's one trial at a time, and a reverted one's number isn't used again" {
  var settings = on_trial()
  draft = draft_with(["system hostname gate"])
  expect settings.start(example_schema(), draft, "bo", 1m, at(101s)) fails Refusal {
    message: "trial 2 has to be confirmed or reverted first",
  }

  settings.revert()
  expect settings.start(example_schema(), draft, "bo", 1m, at(102s)) == 3
}

test "a draft can't delete an item that a live setting refers to" {
  var settings = confirmed_once(), draft = Draft()
  draft.delete(settings.confirmed.tree.value, place_of("interface eth0"))
  expect settings.start(example_schema(), draft, "ann", 1m, at(2s)) fails Refusal(refused)
    and refused.message.ends_with("refers to `interface eth0`, which doesn't exist")

  draft.delete(settings.confirmed.tree.value, place_of("system"))
  expect settings.start(example_schema(), draft, "ann", 1m, at(2s)) == 2
  expect settings.live(at(2s)).tree.is_empty()
}

test "a draft that changes nothing isn't tried" {
  var settings = confirmed_once()
  expect settings.start(
    example_schema(),
    draft_with(first_lines),
    "ann",
    1m,
    at(2s),
  ) fails Refusal { message: "the draft changes nothing" }
}

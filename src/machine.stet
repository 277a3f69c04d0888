// What the machine has been given since the server started, and what it has to be given next.
// None of it is saved, since each start gives it the confirmed settings afresh, once there has been
// a trial.
import tasks
import ./history { RestoreReport }
import ./program { Outcome }
import ./tree { Tree }
import ./trials { Revision, Settings }
import ./uptime { Now }

pub shared port Machine = Progress {
  has_program,
  verdict,
  next_job,
  job_before_exit,
  time_to_retry,
  begin_run,
  end_run,
  forget_given,
  warning,
  next_report,
  drop_report,
}

default Machine = Progress(has_program: false)

// It's woken when a run ends, and by `sync`.
pub const changed = tasks.Notify.new()

const retry_delay = 5s

// What one run of the program is to apply.
pub data Job { revision: Revision, tree: Frozen<Tree>, is_trial: Bool }

// What the machine made of the latest trial that it has answered for. It isn't saved, so a trial
// that it rejects is over even if no write works.
pub type Verdict = none_yet | accepted(trial: Int) | rejected(trial: Int, why: Text)

pub fn Verdict.accepts(self, trial: Int) -> Bool { self == :accepted(trial) }

data Failure { why: Text, retry_at: Duration }

pub type Progress {
  has_apply_flag: Bool,
  latest_verdict: Verdict = :none_yet,
  // The latest run's, unless a `sync` has come since that began. A revert makes a new revision, and
  // a confirm doesn't.
  given: Revision? = none,
  has_accepted: Bool = false,               // Whether that run has succeeded.
  failure: Failure? = none,                 // The latest failure to restore, until a run succeeds.
  reports: Deque<RestoreReport> = Deque(),  // The history doesn't have these yet.
}
  claim every method { @has_apply_flag == old @has_apply_flag }
  claim every method except [end_run] { @latest_verdict == old @latest_verdict }
  claim every method except [begin_run, forget_given] { @given == old @given }
  claim every method except [begin_run, end_run] { @has_accepted == old @has_accepted }

pub fn Progress.new(has_program: Bool) -> Progress { Progress { has_apply_flag: has_program } }

fn Progress.has_program(self) -> Bool { @has_apply_flag }

fn Progress.verdict(self) -> Verdict { @latest_verdict }

// Returns the run that's due, if one is.
fn Progress.next_job(self, settings: Settings, now: Now) -> Job? {
  // **A new server.** No run is due before the first trial.
  claim if result is not none { settings.latest_trial_number() > 0 }

  // **Applying.** A run is due until the machine has been given the live revision, with its tree.
  claim if result is none and settings.latest_trial_number() > 0 {
    @given == settings.revision(now)
  }

  claim if result is some(job) and job.revision == settings.revision(now) {
    identical(job.tree, settings.live(now).tree)
  }

  // **Syncing.** Whatever is live by then, the next run after a `sync` is of the confirmed
  // settings. There's no `sync` until the first trial is over.
  spec trials_over =
    settings.latest_trial_number() - (if settings.running_trial(now) is none { 0 } else { 1 })
  claim if @given is none and trials_over > 0 {
    result is some(job) and not job.is_trial and identical(job.tree, settings.confirmed.tree)
  }

  // It's given nothing unconfirmed but a trial that's still in time, under that trial's number.
  claim if result is some(job) {
    if job.is_trial {
      settings.trial is some(trial)
        and trial.lifetime_id == now.lifetime_id
        and now.uptime < trial.ends
        and job.revision.version_number == trial.version.number
        and identical(job.tree, trial.version.tree)
    } else {
      identical(job.tree, settings.confirmed.tree)
    }
  }

  live = settings.revision(now)
  match settings.running_trial(now) {
    // Between trials, the confirmed settings are due once, and again at each retry.
    none if @owes(live) or @owes_retry(live, now) => restoring(settings, live)

    // However soon a trial follows a start, a revert or a `sync`, the confirmed settings run first.
    some(_) if @owes(live) and @owes(settings.revision_before_trial()) =>
      restoring(settings, settings.revision_before_trial())

    // A trial is due once.
    some(trial) if @owes(live) => Job { revision: live, tree: trial.version.tree, is_trial: true }
    else => none
  }
}

// Returns the run that's due once the server has stopped. No trial is live by then, and there's no
// retry.
fn Progress.job_before_exit(self, settings: Settings) -> Job? {
  // **A new server.** No run is due before the first trial.
  claim if result is not none { settings.latest_trial_number() > 0 }

  // **Applying.** A run is due until the machine has been given what's live with no trial running.
  claim if result is none and settings.latest_trial_number() > 0 {
    every now: Now {
      settings.running_trial(now) is not none or @given == settings.revision(now)
    }
  }

  claim if result is some(job) {
    not job.is_trial and identical(job.tree, settings.confirmed.tree)
  }

  revision = settings.revision_without_trial()
  if @owes(revision) { restoring(settings, revision) } else { none }
}

// A new server's empty tree is nobody's choice, so it's never owed, even ahead of the first trial.
fn Progress.owes(self, revision: Revision) -> Bool {
  revision.has_had_trial() and @given != revision
}

fn Progress.owes_retry(self, revision: Revision, now: Now) -> Bool {
  revision.has_had_trial() and @time_to_retry(now) <= 0s
}

fn Progress.time_to_retry(self, now: Now) -> Duration {
  if @failure is some(failure) { failure.retry_at - now.uptime } else { forever }
}

fn restoring(settings: Settings, revision: Revision) -> Job {
  Job { revision, tree: settings.confirmed.tree, is_trial: false }
}

fn Progress.begin_run(edit self, job: Job) {
  claim @given == job.revision and not @has_accepted

  @given = job.revision
  @has_accepted = false
}

fn Progress.end_run(edit self, job: Job, outcome: Outcome, now: Now) {
  claim @has_accepted == (outcome is :accepted)

  // **Accepting.** Only the success of its own run lets a trial be confirmed.
  claim if @latest_verdict is :accepted(trial) and @latest_verdict != old @latest_verdict {
    outcome is :accepted and job.is_trial and trial == job.revision.version_number
  }

  @has_accepted = outcome is :accepted
  if not job.is_trial {
    if outcome is :failed(why) and @failure is none { @reports.push_back(:failed(why)) }
    if outcome is :accepted and @failure is not none { @reports.push_back(:worked) }
  }

  number = job.revision.version_number
  match outcome {
    :accepted => {
      @failure = none
      if job.is_trial { @latest_verdict = :accepted(number) }
    }
    :failed(why) if job.is_trial => @latest_verdict = :rejected(number, why)
    :failed(why) => @failure = Failure { why, retry_at: now.uptime + retry_delay }
    :stopped => {}
  }

  changed.wake_all()
}

// The machine may have drifted, so as at a start, the confirmed settings are due a run.
fn Progress.forget_given(edit self) {
  claim @given is none

  @given = none
  changed.wake_all()
}

fn Progress.next_report(self) -> RestoreReport? { try @reports.first() }

fn Progress.drop_report(edit self) { _ = @reports.pop_front() }

// Returns the line that ends `status` and the greeting, unless there's nothing to say.
fn Progress.warning(self, live: Revision) -> Text {
  // It's never silent about settings that the machine hasn't accepted.
  claim if result.is_empty() {
    not @has_apply_flag or live.trial_count <= 0 or (@given == live and @has_accepted)
  }

  if not @has_apply_flag or not live.has_had_trial() { return "" }
  if @failure is some(failure) {
    return "The machine may not have the live settings: {failure.why}\n"
  }

  if @given == live and @has_accepted { "" } else { "The live settings are being applied.\n" }
}

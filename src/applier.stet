// The one task that runs the program, so that runs never overlap. It follows whatever is live, and
// never waits for a save or an operator.
import tasks
import ./machine { Job, Machine }
import ./program { Outcome, Program }
import ./state { database, save_change }
import ./uptime { Now, Lifetime }
import ./waiting { wait_until }

// Runs until it's canceled, and then leaves the machine with the confirmed settings.
pub fn apply_live_settings(take program: Program, lifetime: Lifetime) {
  claim never uses save_change

  // It makes no run but one that's due.
  claim before carry_out(job: job) {
    if Machine.job_before_exit called {
      last Machine.job_before_exit returned final and identical(final, some(job))
    } else {
      last Machine.next_job returned due and identical(due, some(job))
    }
  }

  while not tasks.is_canceled() {
    if next_job(lifetime.now()) is some(job) {
      carry_out(edit program, lifetime, job)
    } else {
      tasks.limit_waits(Machine.time_to_retry(lifetime.now()), () => {
        wait_until(lifetime, (settings, now) => Machine.next_job(settings, now) is not none)
      })
    }
  }

  leave_confirmed_settings(program, lifetime)
}

// Makes the run that's due before the server exits, if one is, and waits for it.
pub fn leave_confirmed_settings(take program: Program, lifetime: Lifetime) {
  claim before carry_out(job: job) {
    last Machine.job_before_exit returned due and identical(due, some(job))
  }

  while job_before_exit() is some(job) { carry_out(edit program, lifetime, job) }
}

fn next_job(now: Now) -> Job? { Machine.next_job(database.state().settings(), now) }

fn job_before_exit() -> Job? { Machine.job_before_exit(database.state().settings()) }

fn carry_out(edit program: Program, lifetime: Lifetime, job: Job) {
  // The program gets the job's tree, and the job counts as accepted only if that run succeeded.
  claim before Program.run(settings: given) { identical(given, job.tree.value) }
  claim before Machine.begin_run(begun) { identical(begun, job) }
  claim before Machine.end_run(ended, reported, _) {
    identical(ended, job) and (reported is not :accepted or Program.run returned :accepted)
  }

  Machine.begin_run(job)
  outcome = if job.is_trial {
    run_trial(edit program, lifetime, job)
  } else {
    // A shutdown mustn't leave the machine half restored.
    tasks.uncanceled(forever, () => program.run(job.tree.value))
  }

  Machine.end_run(job, outcome, lifetime.now())
}

// The run is stopped when its trial ends, and counts for nothing after that.
fn run_trial(edit program: Program, lifetime: Lifetime, job: Job) -> Outcome {
  outcome = tasks.cancel_when(
    () => program.run(job.tree.value),
    () => wait_until(lifetime, (settings, now) => settings.revision(now) != job.revision),
  )
  if database.state().settings().revision(lifetime.now()) == job.revision {
    outcome
  } else {
    :stopped
  }
}

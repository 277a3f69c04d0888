// The one task that runs the program, so that runs never overlap. It follows whatever is live, and
// never waits for a save or an operator.
import tasks
import ./machine { Job, Machine }
import ./program { Outcome, Program }
import ./state { database }
import ./uptime { Run }
import ./waiting { wait_until }

pub fn apply_live_settings(program: Program, run: Run) {
  while not tasks.is_canceled() {
    if Machine.next_job(database.state().settings(), run.now()) is some(job) {
      carry_out(program, run, job)
    } else {
      tasks.limit_waits(Machine.time_to_retry(run.now()), () => {
        wait_until(run, (settings, now) => Machine.next_job(settings, now) is not none)
      })
    }
  }
}

fn carry_out(program: Program, run: Run, job: Job) {
  Machine.begin_run(job)
  outcome = if job.is_trial { run_trial(program, run, job) } else { program.run(job.tree.value) }
  Machine.end_run(job, outcome, run.now())
}

// The run is stopped when its trial ends, and counts for nothing after that.
fn run_trial(program: Program, run: Run, job: Job) -> Outcome {
  outcome = tasks.cancel_when(
    () => program.run(job.tree.value),
    () => wait_until(run, (settings, now) => settings.revision(now) != job.revision),
  )
  if database.state().settings().revision(run.now()) == job.revision { outcome } else { :stopped }
}

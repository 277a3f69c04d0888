import exec { FakeExec, FakeStreams, Script, Scripts }
import ./examples { tree_with }

with Exec, Scripts = FakeExec.new(), Net = FakeStreams.new()

fn outcome_of(script: Script) -> Outcome {
  Exec.register("/apply", script)
  var program = Program("/apply", 30s)
  program.run(tree_with(["system hostname a"]))
}

test "the program gets the tree as its input, and no arguments" {
  expect outcome_of(Script { steps: [:read_to_end, :stderr("a warning\n")] }) == :accepted
  expect Exec.calls == [["/apply"]] and Exec.stdin_of(0) == `{"system":{"hostname":"a"}}`
}

test "it may ignore its input, and take almost all of its time" {
  expect outcome_of(Script { steps: [:stdout("done\n"), :sleep(each(0s, 29s))] }) == :accepted
}

test "a failure says why, with the last line of any errors" {
  (script, why) = each(
    (Script { code: 1, steps: [:stdout("not an error\n")] }, "exit code 1"),
    (Script { code: 3, steps: [:stderr("checking\nno host\n")] }, "exit code 3: no host"),
    (Script { steps: [:sleep(31s)] }, "timed out"),
    (Script { steps: [:stderr("waiting"), :sleep(1h)] }, "timed out: waiting"),
    (Script { runnable: false }, "couldn't be started"),
  )
  expect outcome_of(script) == :failed(why)
}

test "a canceled run is gone within two seconds, even if it ignores SIGTERM" {
  began = Clock.monotonic()
  script = Script { steps: [:sleep(1h)], ignores_signals: true }
  expect tasks.limit_waits(5s, () => outcome_of(script)) == :stopped
  expect Exec.signals.first() == :term and Exec.signals.has(:kill)
  expect Clock.monotonic() - began < 7s
}

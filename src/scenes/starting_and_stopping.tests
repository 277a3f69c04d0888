// How the server starts and stops, and what that leaves live and on the machine.
import exec { Script }
import server/scenarios {
  checkpoint, close, kill, main_host, power_loss, run_command, send_sigterm, set_disk_fault, start,
  wait,
}
import ./helpers/fake_program {
  apply_flag, being_applied, every_run, exits_with_1, hangs, hostnames_given, inputs, may_not_have,
  next_run, not_restored, start_with_program, succeeds_at_once, succeeds_in_10s, try_hostname,
  will_apply, with_hostname_a, with_program,
}
import ./helpers/host {
  start_in_terminal, start_with, usual_flags, with_installed_server, with_server,
}
import ./helpers/operators {
  ask, enter, later_history, send, sign_in, sign_in_to_edit, undated_history, visit,
}
import ./helpers/sample_trials {
  confirmed_settings, expired, prepare_draft, restarted, second_is_live, start_second_trial,
  started,
}

with scenarios

// ## A start that's refused

test "the server doesn't start with a schema that's wrong or missing" {
  with_server(() => {
    send_sigterm()
    for (file, complaint) in [("twice.json", "has `a` twice"), ("absent.json", "absent.json")] {
      since = checkpoint()
      expect run_command("{usual_flags} --schema {file}").exit_code == 2
      expect since.was_logged(complaint)
    }
  })
}

test "the server doesn't start with a timeout that isn't above zero" {
  with_installed_server(false, () => {
    flags = "{apply_flag} --apply-timeout={each("0s", "-1s", "soon")}"
    since = checkpoint()
    expect run_command("{usual_flags} {flags}").exit_code == 2
    expect since.was_logged("--apply-timeout") and inputs().is_empty()
  })
}

test "a second server on the same data and port runs nothing" {
  with_hostname_a(() => {
    expect try_hostname("b", "1m") == second_is_live
    expect run_command("{usual_flags} {apply_flag}").exit_code == 3
    expect ask("ann", "confirm") == "Trial 2 is confirmed." and hostnames_given() == "a b"
  })
}

test "with DATA_THERE=1, the server doesn't start once its data is lost, and runs nothing" {
  with_hostname_a(() => {
    send_sigterm()
    main_host().edit_disk(disk => {
      disk.files.retain((path, _) => not path.contains("data"))
      disk.folders.retain((path, _) => not path.contains("data"))
    })

    since = checkpoint()
    start_with_program("DATA_THERE=1")
    expect since.exit_codes() == [2] and since.was_logged("DATA_THERE")
    expect hostnames_given() == "a"
  })
}

// ## Before the first trial

const nothing_to_apply = "error: there are no settings to apply yet"

test "a start with no data runs nothing, and the first input is the first trial's" {
  with_program(() => {
    expect sign_in("bo").ends_with("\nNo trial is running.")
    expect ask("ann", "status") == "No trial is running."
    expect ask("ann", "sync") == nothing_to_apply
    send_sigterm()
    start_with_program()
    expect inputs().is_empty()

    close("ann")
    sign_in_to_edit("ann")
    expect try_hostname("a").starts_with("Trial 1 is live.")
    expect inputs() == [`{"system":{"hostname":"a"}}`]
  })
}

test "undoing the first trial by a restart gives the empty tree, and sync then works" {
  with_program(() => {
    expect try_hostname("a", "1m").starts_with("Trial 1 is live.")
    kill()
    start_with_program()
    expect hostnames_given() == "a -"
    expect visit("sync") == will_apply and hostnames_given() == "a - -"
  })
}

// ## A restart

type Stop = shutdown | crash | power_failure

test "a restart restores the confirmed settings, and records why once" {
  with_server(() => {
    start_second_trial()
    stop = each(Stop.all)
    for _ in 0..2 {
      match stop {
        :shutdown => send_sigterm()
        :crash => kill()
        :power_failure => power_loss()
      }

      start([])
      expect visit("show") == confirmed_settings
      expect later_history() == [started, restarted]
    }
  })
}

test "a new schema leaves the confirmed settings alone, but the next trial has to fit it" {
  with_server(() => {
    start_second_trial()
    start_with("--schema smaller.json")
    expect visit("show") == confirmed_settings

    close("ann")
    _ = sign_in("ann")
    enter("ann", ["configure", "delete system"])
    expect ask("ann", "trial 1m")
      .ends_with("`interface eth0 mtu` doesn't fit the schema, so set it again or delete it")
    enter("ann", ["delete interface eth0 mtu"])
    expect ask("ann", "trial 1m").starts_with("Trial 3 is live.")
  })
}

test "neither listening nor a revert waits for the confirmed settings to be applied" {
  with_hostname_a(() => {
    close("ann")
    every_run(succeeds_in_10s)
    start_with_program()
    expect sign_in("ann").ends_with("trial 1 confirmed by ann{being_applied}")
    wait(10s)
    expect ask("ann", "status").ends_with("trial 1 confirmed by ann")

    enter("ann", ["configure"])
    next_run(succeeds_at_once)
    _ = try_hostname("b")
    expect ask("ann", "revert\nstatus").ends_with("ann asked for that{being_applied}")
    expect hostnames_given() == "a a b a"
  })
}

test "the server listens though the program doesn't exist" {
  with_server(() => {
    prepare_draft()
    close("ann")
    Exec.only_scripts = true
    start_with_program()
    expect sign_in("ann").ends_with("{may_not_have} couldn't be started")
    enter("ann", ["configure"])
    expect try_hostname("a").lines()[0] == "error: trial 2 couldn't be applied: couldn't be started"
  })
}

// ## A start that can't listen

fn start_on_taken_port(flags: Str = "") -> scenarios.HostProcess {
  scenarios.listen_at("squatter", 8099)
  scenarios.start_command("{usual_flags} --listen 127.0.0.1:8099 {apply_flag} {flags}")
}

fn kill_during_second_trial() {
  expect try_hostname("b", "1m") == second_is_live
  kill()
}

test "a start that can't listen restores the machine, and exits once that run has ended" {
  with_hostname_a(() => {
    kill_during_second_trial()
    next_run(succeeds_in_10s)
    server = start_on_taken_port()
    expect server.wait_for_exit(9s) is none
    expect server.wait_for_exit(2s) == 1 and hostnames_given() == "a b a"

    start_with_program()
    expect later_history() == [started, restarted]
  })
}

test "a start that can't listen records a run that fails, and doesn't retry it" {
  with_hostname_a(() => {
    kill_during_second_trial()
    next_run(exits_with_1)
    expect start_on_taken_port().wait_for_exit(1s) == 1 and hostnames_given() == "a b a"

    start_with_program()
    expect later_history() == [started, restarted, not_restored]
  })
}

test "a start that can't listen runs nothing if its options or its schema are refused" {
  with_hostname_a(() => {
    kill_during_second_trial()
    server = start_on_taken_port(each("--apply-timeout 0s", "--schema twice.json"))
    expect server.wait_for_exit(1s) == 2 and hostnames_given() == "a b"
  })
}

// ## A shutdown

test "a shutdown doesn't wait for an idle client, and tells her" {
  with_server(() => {
    _ = sign_in("ann")
    since = checkpoint()
    send_sigterm()
    expect since.exit_codes() == [0]
    elapsed_ms = checkpoint().at - since.at
    expect elapsed_ms < 1000
    expect send("ann", "") == "\nerror: the server is stopping\n"
  })
}

test "a shutdown during a trial restores the machine, and so does the next start" {
  with_hostname_a(() => {
    _ = try_hostname("b", "1h")
    is_told = each(true, false)
    if is_told { send_sigterm() } else { kill() }
    given: Text = if is_told { "a b a" } else { "a b" }
    expect hostnames_given() == given

    start_with_program()
    expect hostnames_given() == "{given} a"
    expect later_history()[1..] == [restarted]
    send_sigterm()
    expect hostnames_given() == "{given} a"
  })
}

test "a shutdown stops a trial's hung run at once, and tries to restore just once" {
  with_program(() => {
    next_run(hangs)
    every_run(exits_with_1)
    expect try_hostname("slow") == ""
    since = checkpoint()
    send_sigterm()
    expect since.exit_codes() == [0] and checkpoint().at - since.at < 2_000
    expect hostnames_given() == "slow -"
    expect send("ann", "").starts_with("error: the server was told to stop before trial 1 was")

    every_run(succeeds_at_once)
    start_with_program()
    expect undated_history()[1..] == [not_restored, restarted.replace("2", "1")]
  })
}

test "a shutdown just after a revert lets the restoring begin and finish" {
  with_program(() => {
    next_run(each(succeeds_at_once, Script { ..hangs, ignores_signals: true }))
    every_run(succeeds_in_10s)
    _ = try_hostname("a")
    expect visit("revert") == "Trial 1 is reverted."
    since = checkpoint()
    send_sigterm()
    expect since.exit_codes() == [0] and checkpoint().at - since.at > 9_000
    expect hostnames_given() == "a -"
  })
}

test "a shutdown that meets a failure to restore records it once" {
  with_program(() => {
    _ = try_hostname("a")
    next_run(Script { code: 1, steps: [:read_to_end, :sleep(1s)] })
    expect ask("ann", "revert") == "Trial 1 is reverted."
    set_disk_fault(each(:ok, :slow(500ms)))
    delay = each(899ms, 900ms, 1s)
    simulate(only: [], () => {
      wait(delay)
      send_sigterm()
    })

    set_disk_fault(:ok)
    start_with_program()
    expect later_history() == [not_restored]
  })
}

// ## A hangup

test "after a hangup the server carries on, and undoes the trial at its deadline" {
  with_hostname_a(() => {
    close("ann")
    send_sigterm()
    server = start_in_terminal(apply_flag)
    sign_in_to_edit("ann")
    expect try_hostname("b", "3s").starts_with("Trial 2 is live.")
    server.signal(:hup)
    expect visit("show") == "system hostname b" and hostnames_given() == "a a b"
    wait(3s)
    expect hostnames_given() == "a a b a" and later_history()[1..] == [expired]
    server.signal(:term)
    expect server.wait_for_exit(5s) == 0
  })
}

test "without a program, a hangup ends the server" {
  with_installed_server(false, () => {
    server = start_in_terminal("")
    server.signal(:hup)
    expect server.wait_for_exit(1s) == 129
  })
}

// ## Any of those, in any order

data Round { is_tried: Bool, is_confirmed: Bool, has_hangup: Bool, stop: Stop, can_listen: Bool }

type Rounds = List<Round> where it.size <= 6

test "however the server is hung up on, stopped and started, the machine gets what's confirmed" (
  rounds: Rounds,
) {
  with_installed_server(false, () => {
    every_run(succeeds_at_once)
    var confirmed: Text? = none  // There's nothing to give before the first trial.
    for number, round in rounds {
      server = start_in_terminal(apply_flag)
      sign_in_to_edit("ann")
      if round.is_tried {
        expect try_hostname("h{number}").contains(" is live.")
        confirmed = confirmed else "-"
      }

      if round.has_hangup { server.signal(:hup) }
      if round.is_tried and round.is_confirmed {
        expect ask("ann", "confirm").ends_with(" is confirmed.")
        confirmed = "h{number}"
      }

      close("ann")
      match round.stop {
        :shutdown => server.signal(:term)
        :crash => server.signal(:kill)
        :power_failure => main_host().power_loss()
      }

      expect server.wait_for_exit(5s) is not none
      next = if round.can_listen { start_in_terminal(apply_flag) } else { start_on_taken_port() }

      if round.can_listen { next.signal(:term) }
      expect next.wait_for_exit(5s) == if round.can_listen { 0 } else { 1 }
      expect hostnames_given().words().last() == confirmed
    }
  })
}

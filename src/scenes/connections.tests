// Signing in, what a stranger can learn, and a connection's limits.
import server/scenarios { close, send_sigterm, wait, write_bytes }
import ./helpers/host { token_of, with_server }
import ./helpers/operators { ask, enter, greeting, later_history, send, sign_in, sign_in_on, visit }
import ./helpers/sample_trials {
  draft_long_texts, prepare_draft, start_second_trial, started, trial_settings,
}

with scenarios

// ## Strangers

test "anything but the right token closes the connection, and the lines after it aren't run" {
  with_server(() => {
    for (line, error) in [
      ("history", "sign in first"),
      ("", "sign in first"),
      ("login", "sign in first"),
      ("login ann", "wrong token"),
      ("login {token_of("cy")}"[..], "wrong token"),
    ] {
      reply = write_bytes("stranger", "{line}\nhistory\n", 1s)
      expect reply.bytes() == "{greeting}error: {error}\n"
      expect reply.is_closed()
      close("stranger")
    }
  })
}

test "a stranger learns nothing of the settings, the schema or a trial, and changes nothing" {
  with_server(() => {
    start_second_trial()
    for (line, error) in [
      ("show", "sign in first"),
      ("status", "sign in first"),
      ("?", "sign in first"),
      ("confirm", "sign in first"),
      ("revert", "sign in first"),
      ("login {token_of("ann")} revert"[..], "sign in first"),
      ("login ann-0123456789abcde", "wrong token"),
      ("login {token_of("ann")}0"[..], "wrong token"),
    ] {
      expect send("stranger", "{line}\nrevert\n") == "{greeting}error: {error}\n"
      close("stranger")
    }

    expect visit("show") == trial_settings and later_history() == [started]

    // He gets no notice of the trial's end, though he's connected.
    expect send("stranger", "") == greeting
    expect ask("ann", "revert") == "Trial 2 is reverted."
    expect send("stranger", "") == ""
    send_sigterm()
    expect send("stranger", "") == "\nerror: the server is stopping\n"
  })
}

// ## Limits

test "a line may have 4,096 bytes, and a longer one closes the connection" {
  with_server(() => {
    _ = sign_in("ann")
    expect ask("ann", "history".pad_end(4_096)) == "There have been no trials."
    reply = write_bytes("ann", "{"history".pad_end(4_097)}\n", 1s)
    expect reply.bytes() == "\nerror: the line is too long\n" and reply.is_closed()
  })
}

test "a stranger may be idle for a minute, and an operator for an hour" {
  with_server(() => {
    idle = "\nerror: the connection was idle for too long\n"
    _ = sign_in("ann")
    expect send("stranger", "") == greeting
    wait(2m)
    expect send("stranger", "") == idle
    wait(55m)
    expect send("ann", "") == ""
    wait(7m)
    expect send("ann", "") == idle
  })
}

// ## Signing in during a large trial

test "signing in during a large trial doesn't send its differences" {
  with_server(() => {
    prepare_draft()
    draft_long_texts(100, "a")
    expect ask("ann", "trial 1m").starts_with("Trial 2 is live.")
    expect sign_in("bo").size < 300
  })
}

test "whatever the trees hold, it takes under 1 KB to sign in, hear of a trial and end it" (
  confirmed_count: u8,
  tried_count: u8,
) {
  with_server(() => {
    prepare_draft()
    draft_long_texts(confirmed_count, "a")
    expect ask("ann", "trial 1m").starts_with("Trial 2 is live.")
    expect ask("ann", "confirm") == "Trial 2 is confirmed."

    var received = sign_in("bo")
    enter("ann", ["set system hostname tried"])
    draft_long_texts(tried_count, "b")
    expect ask("ann", "trial 1m").starts_with("Trial 3 is live.")
    close("ann")

    (command, answer) =
      each(("confirm", "Trial 3 is confirmed."), ("revert", "Trial 3 is reverted."))
    received += sign_in("ann")
    expect ask("ann", command) == answer
    received += send("bo", "") + sign_in_on("afterward", "bo")
    expect received.size < 1_000
  })
}

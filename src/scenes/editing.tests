// Commands, modes and drafts, up to the point of a trial.
import server/scenarios { write_bytes }
import ./helpers/fake_program { inputs, with_hostname_a }
import ./helpers/host { with_server }
import ./helpers/operators { ask, enter, send, sign_in, sign_in_to_edit }
import ./helpers/sample_trials { second_is_live }

with scenarios

test "a command may be abbreviated, and a mistake leaves the connection open" {
  with_server(() => {
    _ = sign_in("ann")
    expect ask("ann", "hi 5") == "There have been no trials."
    expect ask("ann", "h") == "error: `h` is ambiguous: help, history"
    expect ask("ann", "hx") == "error: there's no command `hx` here"
    expect ask("ann", "hi 0") == "error: usage: history [COUNT]"
    expect ask("ann", "quit now") == "error: usage: quit"
    expect send("ann", "\r\n") == "[view] "
    expect ask("ann", "he")
      .lines()
      .any(line => line.words().list() == ["quit", "Close", "the", "connection"])

    reply = write_bytes("ann", "q\nhistory\n", 1s)
    expect reply.bytes() == "Goodbye.\n" and reply.is_closed()
  })
}

test "the prompt follows an operator down the tree and out again" {
  with_server(() => {
    _ = sign_in("ann")
    for (line, reply) in [
      ("edit system", "error: there's no command `edit` here\n[view] "),
      ("configure", "[edit] "),
      ("up", "error: there's no command `up` here\n[edit] "),
      ("edit", "error: usage: edit PLACE\n[edit] "),
      ("ed int", "error: `interface` needs an item's name\n[edit] "),
      ("ed sys host", "error: `system hostname` is a setting, so use `set`\n[edit] "),
      ("ed fi fi guard", "[edit firewall filter guard] "),
      ("ed r 10", "[edit firewall filter guard rule 10] "),
      ("u", "[edit firewall filter guard] "),
      ("u", "[edit firewall] "),
      ("top", "[edit] "),
      ("ed s s", "[edit system ssh] "),
      ("exit", "[view] "),
    ] {
      expect send("ann", "{line}\n") == reply
    }
  })
}

test "a draft is edited from the current mode, and only its author sees it" {
  with_server(() => {
    for operator in ["ann", "bo"] { _ = sign_in(operator) }
    enter("ann", ["configure", "se sys host gate", "ed int eth0", "se m 1500", `se d "ann's link"`])
    expect ask("ann", "sh d") == `interface eth0 description 'ann'\''s link'`
    enter("ann", ["del d"])
    expect ask("ann", "show") == "interface eth0\ninterface eth0 mtu 1500"

    enter("bo", ["configure"])
    expect ask("bo", "show") == "Nothing is set."
    enter("ann", ["exit"])
    expect ask("ann", "show") == "Nothing is set."
    expect ask("ann", "quit") == "error: your draft would be lost, so `discard` it first"

    enter("ann", ["configure"])
    expect ask("ann", "show system") == "system hostname gate"
    expect ask("ann", "diff")
      == "+ interface eth0\n+ interface eth0 mtu 1500\n+ system hostname gate"
    enter("ann", ["discard"])
    expect ask("ann", "diff") == "The draft changes nothing."
    expect ask("ann", "quit") == "Goodbye."
  })
}

test "a question is answered from the draft, and runs nothing" {
  with_server(() => {
    _ = sign_in("ann")
    enter("ann", ["configure", "set interface eth0"])
    expect ask("ann", "delete interface eth0?") == "eth0"
    expect ask("ann", "show") == "interface eth0"
  })
}

test "a question that follows an escaped backslash runs nothing" {
  with_server(() => {
    _ = sign_in("ann")
    enter("ann", ["configure", "set system hostname gate"])
    expect ask("ann", `set system hostname lab\\?`) == "VALUE  text of up to 1000 bytes"
    expect ask("ann", "show") == "system hostname gate"
  })
}

test "check lists a draft's problems until they're mended" {
  with_server(() => {
    _ = sign_in("ann")
    enter("ann", ["configure", "set route out interface eth0"])
    expect ask("ann", "check") == """
      error: the draft can't go live:
        `route out destination` is required
        `route out interface` refers to `interface eth0`, which doesn't exist
      """
    enter("ann", ["set route out destination 0.0.0.0/0", "set interface eth0"])
    expect ask("ann", "check") == "The draft has no problems."
  })
}

test "a network with no prefix length is one host" {
  with_server(() => {
    sign_in_to_edit("ann")
    enter("ann", ["set route r destination 10.1.0.0"])
    expect ask("ann", "show") == "route r\nroute r destination 10.1.0.0/32"
  })
}

// ## The order of items

test "numbered items are shown by their number, but offered and checked in ASCII order" {
  with_server(() => {
    sign_in_to_edit("ann")
    enter("ann", ["set route 9", "set route 10"])
    expect ask("ann", "show") == "route 9\nroute 10"
    expect ask("ann", "delete route ?") == "10\n9"
    expect ask("ann", "check") == """
      error: the draft can't go live:
        `route 10 destination` is required
        `route 10 interface` is required
        `route 9 destination` is required
        `route 9 interface` is required
      """
  })
}

test "numbered rules are shown, listed and applied by their number" {
  with_hostname_a(() => {
    enter("ann", ["edit firewall filter f"])
    for rule in ["100", "x", "7", "20", "1a", "07", "100000000000000000000", "5"] {
      expect ask("ann", "set rule {rule} action accept") == ""
    }

    var lines: List<Text> = ["firewall filter f"], members = List<Text>()
    for rule in ["5", "07", "7", "20", "100", "100000000000000000000", "1a", "x"] {
      lines += ["firewall filter f rule {rule}", "firewall filter f rule {rule} action accept"]
      members.push(`"` + rule + `":{"action":"accept"}`)
    }

    differences = lines.map(line => "+ {line}").join("\n")
    expect ask("ann", "diff") == differences and ask("ann", "show") == lines.join("\n")
    expect ask("ann", "trial 1m") == second_is_live
    expect ask("ann", "status").ends_with("confirm it:\n{differences}")
    expect inputs()[1].contains(`{"rule":{` + members.join(",") + `}}`)
    expect ask("ann", "revert") == "Trial 2 is reverted."
    expect ask("ann", "recall") == differences
  })
}

// A slow, plain console, written from SPEC.md and NOTES.md, for scenes/random_sessions.tests to
// compare the server with. It shares no code with the server. Its trees map a place to the line
// that shows it.

// A connection, and who has signed in on it.
pub table Seat | operator: Str {
  ann          | "ann"
  ann_again    | "ann"
  bo           | "bo"
}

pub type Item = a | b

pub type Command =
  | set_mtu(Item, Int)
  | set_ssh_interface(Item)
  | delete(top: Text)
  | diff
  | discard
  | recall
  | trial
  | confirm
  | revert
  | sync

pub fn Command.line(self) -> Text {
  match self {
    :set_mtu(item, mtu) => "set interface {item.name} mtu {mtu}"
    :set_ssh_interface(item) => "set system ssh interface {item.name}"
    :delete(top) => "delete {top}"
    :trial => "trial 2m"
    :diff | :discard | :recall | :confirm | :revert | :sync => "{self}"
  }
}

type Lines = Map<Text, Text>

data Edits { deleted: List<Text> = [], written: Lines = Map() }
data Desk { edits: Edits = Edits {}, needs_review: Bool = false }
data Trial { owner: Text, lines: Lines, edits: Edits, known_to: Set<Seat> }

pub type Model {
  has_program: Bool,
  confirmed: Lines = Map(),
  trial: Trial? = none,
  trial_count: Int = 0,
  reverted: Edits? = none,
  desks: List<Desk> = Seat.all.map(_ => Desk {}),
  pub readonly history: List<Text> = [],
  pub readonly inputs: List<Text> = [],  // what a program that always succeeds has been given
}

pub fn Model.new(has_program: Bool) -> Model { Model { has_program } }

fn is_under(place: Str, top: Str) -> Bool { "{place} ".starts_with("{top} ") }

fn Model.live(self) -> Lines { @trial?.lines else @confirmed }

fn Model.drafted(self, seat: Seat) -> Lines {
  edits = @desks[Int(seat)].edits
  var lines = @live()
  lines.retain((place, _) => not edits.deleted.any(top => is_under(place, top)))
  for place, line in edits.written { lines[place] = line }
  lines
}

pub fn Model.show(self, seat: Seat) -> Text {
  lines = @drafted(seat).values().sorted()
  if lines.is_empty() { "Nothing is set." } else { lines.join("\n") }
}

// Returns how the reply to `status` begins.
pub fn Model.status(edit self, seat: Seat) -> Text {
  edit trial = @trial else return "No trial is running."
  trial.known_to.add(seat)
  "Trial {@trial_count} is live, and {trial.owner} has "
}

// Returns the reply.
pub fn Model.run(edit self, seat: Seat, command: Command) -> Text {
  (live, drafted, at) = (@live(), @drafted(seat), Int(seat))
  match command {
    :set_mtu(item, mtu) => {
      place = "interface {item.name}"
      @desks[at].edits.written[place] = place
      @desks[at].edits.written["{place} mtu"] = "{place} mtu {mtu}"
    }
    :set_ssh_interface(item) =>
      @desks[at].edits.written["system ssh interface"] = "system ssh interface {item.name}"
    :delete(top) => {
      if not drafted.any((place, _) => is_under(place, top)) {
        return "error: nothing is set at `{top}`"
      }

      @desks[at].edits.written.retain((place, _) => not is_under(place, top))
      if live.any((place, _) => is_under(place, top)) { @desks[at].edits.deleted.push(top) }
      if @desks[at].edits == (Edits {}) { @desks[at] = Desk {} }
    }
    :diff => return @diff(seat)
    :discard => @desks[at] = Desk {}
    :recall => {
      edits = @reverted
        else return "error: the latest trial wasn't reverted, so there's nothing to recall"
      if drafted != live {
        return "error: your draft would be lost, so `discard` it first"
      }

      @desks[at].edits = edits
      return @diff(seat)
    }
    :trial => return @start_trial(seat)
    :confirm => {
      trial = @trial else return "error: no trial is running"
      if trial.owner != seat.operator { return "error: only {trial.owner} can confirm this trial" }

      if not trial.known_to.has(seat) {
        return "error: trial {@trial_count} began on another connection, so check `status` first"
      }

      @confirmed = trial.lines
      @trial = none
      @history.push("trial {@trial_count} confirmed by {seat.operator}")
      return "Trial {@trial_count} is confirmed."
    }
    :revert => {
      if @trial is none { return "error: no trial is running" }
      @revert("{seat.operator} asked for that")
      return "Trial {@trial_count} is reverted."
    }
    :sync => {
      if not @has_program { return "error: this server has no program to apply settings" }
      if @trial_count == 0 { return "error: there are no settings to apply yet" }
      if @trial is not none {
        return "error: trial {@trial_count} has to be confirmed or reverted first"
      }

      @apply()
      return "The settings will be applied again."
    }
  }

  ""
}

fn Model.diff(edit self, seat: Seat) -> Text {
  @desks[Int(seat)].needs_review = false
  (live, drafted) = (@live(), @drafted(seat))
  var lines = List<Text>()
  for place in Set.of(live.keys() + drafted.keys()).keys().sorted() {
    if live.get(place) == drafted.get(place) { continue }
    if live.get(place) is some(line) { lines.push("- {line}") }
    if drafted.get(place) is some(line) { lines.push("+ {line}") }
  }

  if lines.is_empty() { "The draft changes nothing." } else { lines.join("\n") }
}

fn Model.start_trial(edit self, seat: Seat) -> Text {
  (desk, lines) = (@desks[Int(seat)], @drafted(seat))
  if @trial is not none {
    return "error: trial {@trial_count} has to be confirmed or reverted first"
  }

  if desk.needs_review {
    return "error: the live settings changed under your draft, so review `diff` first"
  }

  if lines == @confirmed { return "error: the draft changes nothing" }
  if lines.get("system ssh interface")?.strip_prefix("system ssh ") is some(item)
      and not lines.has(item) {
    return "error: the draft can't go live:\n  `system ssh interface` refers to `{item}`, which doesn't exist"
  }

  @trial = Trial { owner: seat.operator, lines, edits: desk.edits, known_to: Set.of([seat]) }
  @trial_count += 1
  @reverted = none
  @desks[Int(seat)] = Desk {}
  @ask_for_reviews()
  @apply()
  @history.push("trial {@trial_count} started by {seat.operator}, for 2m0s")
  "Trial {@trial_count} is live. It will be reverted unless you confirm it within 2m0s."
}

fn Model.revert(edit self, why: Str) {
  trial = @trial.take() else return
  @reverted = trial.edits
  @ask_for_reviews()
  @apply()
  @history.push("trial {@trial_count} reverted: {why}")
}

fn Model.apply(edit self) {
  live = @live()
  var members = List<Text>(), items = List<Text>()
  for item in Item.all.filter(each => live.has("interface {each.name}")) {
    mtu = live.get("interface {item.name} mtu").map(line => `"mtu":"` + line.last_bytes(4) + `"`)
    items.push(`"` + item.name + `":{` + (mtu else "") + `}`)
  }

  if not items.is_empty() { members.push(`"interface":{` + items.join(",") + `}`) }
  if live.get("system ssh interface") is some(line) {
    members.push(`"system":{"ssh":{"interface":"` + line.last_bytes(1) + `"}}`)
  }

  @inputs.push(`{` + members.join(",") + `}`)
}

fn Model.ask_for_reviews(edit self) {
  for edit desk in @desks { desk.needs_review = desk.edits != (Edits {}) }
}

pub fn Model.wait_for_deadline(edit self) { @revert("it wasn't confirmed in time") }

pub fn Model.restart(edit self) {
  if @trial is none and @trial_count > 0 { @apply() }
  @revert("the server restarted before it was confirmed")
  @desks = Seat.all.map(_ => Desk {})
}

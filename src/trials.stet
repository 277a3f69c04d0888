// The confirmed settings and the trial, and the only ways in which they change.
//
// A trial's tree is kept beside the confirmed one and never replaces it until it's confirmed. So
// reverting has nothing to work out, and a trial stops being live even if that can't be saved.
import server/store
import ./draft { Draft }
import ./history { Reason }
import ./refusal { refusal }
import ./schema_check
import ./schema { Schema }
import ./tree { Place, Tree }
import ./uptime { Now }

// `number` is that of the trial that made the tree, or 0 for the empty one of a new server.
pub data Version { number: Int, tree: Frozen<Tree> }

// This changes whenever the live settings do. Unlike a version's number, it doesn't change back
// when a trial is reverted. It does if a `confirm` is still being saved at the deadline.
pub data Revision { trial_count: Int, version_number: Int }

// Whether a trial had been started on this data by then.
pub fn Revision.has_had_trial(self) -> Bool { @trial_count > 0 }

pub data Trial { version: Version, owner: Text, lifetime_id: Text, ends: Duration }

pub Trial is store.Row { lifetime_id as "run_id" }

// Returns why the trial is over, if it is.
pub fn Trial.lapse(self, now: Now) -> Reason? {
  if now.lifetime_id != @lifetime_id { return :restarted }
  if now.verdict is :rejected(trial, why) and trial == @version.number { return :rejected(why) }
  if now.uptime >= @ends { :expired } else { none }
}

// What's known of a `confirm`.
pub data Confirmation {
  operator: Str,
  trial: Int,            // The one that she means, so that a late `confirm` can't keep the next.
  was_sent_ahead: Bool,  // Whether it arrived before its trial's reply.
}

pub type Settings {
  pub readonly confirmed: Version = Version { number: 0, tree: Frozen.of(Map()) },
  pub readonly trial: Trial? = none,  // It stays here after it lapses, until that's recorded.
  trial_count: Int = 0,
}
  // **References.** Nothing that is or can be live refers to a missing item.
  claim tree.has_every_target(@confirmed.tree.value)
  claim if @trial is some(trial) { tree.has_every_target(trial.version.tree.value) }

  claim every method except [confirm] { identical(@confirmed, old @confirmed) }
  claim every method { @follows(old self) }

pub Settings is store.Row

pub fn Settings.new() -> Settings { Settings {} }

pub fn Settings.latest_trial_number(self) -> Int { @trial_count }

pub fn Settings.running_trial(self, now: Now) -> read Trial? {
  if @trial is some(trial) and trial.lapse(now) is none { trial } else { none }
}

pub fn Settings.live(self, now: Now) -> Version {
  claim tree.has_every_target(result.tree.value)
  claim if @trial is none { identical(result, @confirmed) }

  if @running_trial(now) is some(trial) { trial.version } else { @confirmed }
}

pub fn Settings.revision(self, now: Now) -> Revision {
  Revision { trial_count: @trial_count, version_number: @live(now).number }
}

// Returns what was live just before the running trial began.
pub fn Settings.revision_before_trial(self) -> Revision {
  Revision { trial_count: @trial_count - 1, version_number: @confirmed.number }
}

// Returns what's live once any trial has been undone.
pub fn Settings.revision_without_trial(self) -> Revision {
  Revision { trial_count: @trial_count, version_number: @confirmed.number }
}

// Puts a draft on trial, and returns the trial's number.
pub fn Settings.start(
  edit self,
  schema: Schema,
  draft: Draft,
  owner: Str,
  length: Duration,
  now: Now,
) -> Int {
  claim if fails { identical(self, old self) }
  claim if succeeds { old @trial is none and @trial?.owner == owner }
  claim if succeeds { @revision_before_trial() == (old self).revision(now) }
  claim if succeeds {
    @trial is some(trial) and schema_check.has_declared_targets(schema, trial.version.tree.value)
  }

  // **Restoring.** The draft is live until its time is up, the machine rejects it or the server
  // restarts, and from then on the settings are exactly those that were last confirmed.
  claim if succeeds {
    every later: Now {
      is_rejected = later.verdict is :rejected(number, _) and number == result
      if later.lifetime_id == now.lifetime_id
          and later.uptime < now.uptime + length
          and not is_rejected {
        every place: Place {
          @live(later).tree.get(place) == draft.entry((old @confirmed).tree.value, place)
        }
      } else {
        identical(@live(later), old @confirmed)
      }
    }
  }

  if @trial is some(trial) {
    fail refusal("trial {trial.version.number} has to be confirmed or reverted first")
  }

  proposed = draft.applied_to(@confirmed.tree.value)
  if proposed == @confirmed.tree.value { fail refusal("the draft changes nothing") }
  schema_check.check_fit(schema, proposed)

  @trial_count += 1
  version = Version { number: @trial_count, tree: Frozen.of(proposed) }
  @trial = Trial { version, owner, lifetime_id: now.lifetime_id, ends: now.uptime + length }
  @trial_count
}

// Keeps the running trial, and returns its number.
pub fn Settings.confirm(edit self, confirmation: Confirmation, now: Now) -> Int {
  // **Confirming.** It works exactly for her own trial, in time and once the machine has accepted
  // it, unless it was sent ahead. It keeps just what was live.
  claim succeeds
    == (old @trial is some(trial)
      and trial.version.number == confirmation.trial
      and trial.owner == confirmation.operator
      and trial.lifetime_id == now.lifetime_id
      and now.uptime < trial.ends
      and (not now.has_program or now.verdict == :accepted(confirmation.trial))
      and not confirmation.was_sent_ahead)
  claim if succeeds {
    @trial is none and identical(@confirmed, (old self).live(now))
  }

  claim if fails { identical(self, old self) }

  trial = @running_trial(now) else fail refusal("no trial is running")
  number = trial.version.number
  if now.has_program and not now.verdict.accepts(number) {
    fail refusal("trial {number} is still being applied")
  }

  if confirmation.operator != trial.owner {
    fail refusal("only {trial.owner} can confirm this trial")
  }

  if confirmation.trial != number {
    fail refusal("trial {number} began on another connection, so check `status` first")
  }

  if confirmation.was_sent_ahead {
    fail refusal("that confirm was sent before trial {number} was live, so enter it again")
  }

  @confirmed = trial.version
  @trial = none
  @confirmed.number
}

// Ends any trial without keeping it.
pub fn Settings.revert(edit self) {
  claim every later: Now { identical(@live(later), old @confirmed) }

  @trial = none
}

// ## Why a revision can stand for the tree that was reviewed

// Whether these settings could be a later state of `earlier`. A tree can only be new to them if a
// trial has been counted for it.
pub spec fn Settings.follows(self, earlier: Settings) -> Bool {
  has_nothing_new = earlier.has_version(@confirmed)
    and (@trial is not some(trial) or earlier.has_version(trial.version))
  @trial_count >= earlier.trial_count
    and (@trial_count > earlier.trial_count or has_nothing_new)
    and (@is_numbered() or not earlier.is_numbered())
}

spec fn Settings.has_version(self, version: Version) -> Bool {
  identical(version, @confirmed) or (@trial is some(trial) and identical(version, trial.version))
}

// Whether the versions have different numbers, which have both been counted.
spec fn Settings.is_numbered(self) -> Bool {
  @confirmed.number <= @trial_count
    and (@trial is not some(trial) or @confirmed.number < trial.version.number <= @trial_count)
}

pub proof fn new_settings_are_numbered() { claim Settings().is_numbered() }

pub proof fn follows_is_transitive(first: Settings, second: Settings, third: Settings) {
  require second.follows(first), third.follows(second)
  claim third.follows(first)
}

// However many changes came between, the same revision means the same live tree.
pub proof fn same_revision_same_tree(earlier: Settings, then: Now, later: Settings, now: Now) {
  require earlier.is_numbered(), later.follows(earlier)
  require later.revision(now) == earlier.revision(then)
  claim identical(later.live(now), earlier.live(then))
}

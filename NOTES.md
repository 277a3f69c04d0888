# Notes

## Rules that must always hold
1. An abbreviation is accepted only when it matches one command in the current mode.
2. A draft that refers to a missing item can't go live.
3. If I don't confirm a trial in time, I get exactly the last confirmed settings back, even after a
   restart, and the history says why.
4. The confirmed settings change only when I confirm my own trial in time, and then they stay.
5. The differences that I review are all that my trial changes.
6. Nobody sees or changes anything before signing in.
7. From the first trial on, once things are quiet, the last settings that my machine was given are
   exactly the live ones. If it didn't accept them, `status` says so.
8. I can't confirm a trial that my machine hasn't accepted.
9. A program that fails, hangs, ignores its input or floods its output never keeps a trial live past
   its deadline, or stops me from signing in and reverting.
10. `sync` never changes the confirmed settings, gives my machine a draft or takes a running trial
    off it. When it says that the settings will be applied again, a run begins after I asked.
11. My machine is given nothing until a trial has been started on this data.
12. Neither a hangup nor a restart that can't listen leaves an unconfirmed trial on my machine, so
    long as the program works.
13. A `confirm` that was already waiting behind my `trial` never keeps it.

Rules 7 to 13 are about a server that has `--apply`.

## Other rules

### Drafts
- A name in full is accepted even if a longer name begins with it. Case matters.
- `edit` doesn't add an item. Setting anything in one does.
- A draft belongs to its connection, and is lost with it. `quit` and `recall` are refused while it
  has changes.
- A draft is a set of edits to whatever is live, so where someone else changed the same place, her
  edit wins. `diff` is required only after the live settings have changed under it.
- What doesn't fit a new schema stays confirmed, and is applied as it is. It has to be set again, or
  deleted by its full name, before the next trial.

### Trials
- There's one trial at a time, and no way to go live without one. It has to change something, and
  it empties its owner's draft. If it's reverted, any operator can `recall` it until the next one
  starts.
- A trial's time is elapsed time, so changing the machine's date doesn't move its end. There's no
  longest trial, and a restart ends one at once.
- A `confirm` is for the trial that its connection last started, or was shown by `status` or on
  signing in. So one that's held up can't keep a later trial, and a connection that was already open
  needs `status` before it can confirm a trial from another.
- A `confirm` has arrived once its newline has. If over 8 MiB was waiting at a trial's reply, all
  that she sends counts as sent ahead until the backlog is under that.
- A `confirm` counts from when its turn to be saved comes, even if saving it runs past the deadline.
  Until it's saved, others see the older settings and the machine is given them. It's then given
  the newly confirmed ones again.
- While a trial is being applied, that's the reason given for refusing anyone's `confirm`.
- Signing in says whose trial is running and for how long, and leaves its differences to `status`.
- An operator gets no notice of what she did herself, even on another connection.

### Runs of the program
- After a start, a revert or a `sync`, the confirmed settings get one run before the next trial's.
  All the reverts and `sync`s that come before that run begins share it.
- A run that's due but hasn't begun counts as being applied, in `status` and the greeting.
- The history records the first in a row of failures to restore, even if a `sync` came during that
  run. The row ends when any run succeeds, or the server restarts. `applied after all` is recorded
  if that run is of the confirmed settings, even if a failed trial came between. Either line may be
  the `Latest:` of `status` and the greeting.
- A run is stopped by SIGTERM, and SIGKILL a second later. The reason for its failure has only what
  it wrote before that.
- A server that's told to stop lets a run with the confirmed settings finish, and makes one that's
  due, but doesn't retry. A `trial` that's still waiting is told that the server is stopping.

### When the disk or the memory is short
- On a full disk `confirm` is refused, but a revert is saved in the store's reserve, however large
  the settings are.
- When no write works, `revert` is refused too, and the trial stays live and on the machine until it
  ends on time. `sync` still works. The records of a trial's end and of restoring are saved, with
  that later date, and noticed once a write works. If the server restarts before then, the history
  gives the restart as the reason for the trial's end.
- When memory is short, a command that needs more closes its connection. That can be a `revert`, if
  the store is due to compact a large tree, so she should try again. The trial still ends on time.

### Limits
- A connection is closed after a first line that isn't a valid `login`, a line of over 4,096 bytes,
  or an hour of silence (a minute before signing in).
- A tree has at most 10,000 values and items, and a draft writes at most that many. A schema is at
  most 8 levels deep.
- A text is at most 1,000 bytes, with no control characters. A name is 1 to 64 letters, digits or
  `- _ . / : @`.
- If there are over 100 problems, `check` and `trial` say that there are more than they list.
- The history keeps the latest 100,000 events, and `history` shows 20 unless it's given a count.

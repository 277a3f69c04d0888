# Notes

## Open questions about the spec
None.

## Rules that must always hold
1. An abbreviation is accepted only when it matches one command in the current mode.
2. A draft that refers to a missing item can't go live.
3. If I don't confirm a trial in time, I get exactly the last confirmed settings back, even after a
   restart, and the history says why.
4. The confirmed settings change only when I confirm my own trial in time, and then they stay.
5. The differences that I review are all that my trial changes.
6. Nobody sees or changes anything before signing in.
7. From the first trial on, once things are quiet, the last settings that my machine was given are
   exactly the live ones. If it didn't accept them, `status` says so.
8. I can't confirm a trial that my machine hasn't accepted.
9. A program that fails, hangs, ignores its input or floods its output never keeps a trial live past
   its deadline, or stops me from signing in and reverting.
10. `sync` never changes the confirmed settings, and never gives my machine a draft.
11. When `sync` says that the settings will be applied again, a run begins after I asked.
12. My machine is given nothing until a trial has been started on this data.
13. Neither a hangup nor a restart that can't listen leaves an unconfirmed trial on my machine, so
    long as the program works.
14. A `confirm` that was already waiting behind my `trial` never keeps it.

Rules 7 to 14 are about a server that has `--apply`.

## Other rules
- A name in full is accepted even if a longer name begins with it. Case matters.
- A draft belongs to its connection, and is lost with it. `quit` and `recall` are refused while it
  has changes.
- A draft is a set of edits to whatever is live. If the live settings change under it, even if
  they then change back, `trial` is refused until its author has run `diff` again. Where both
  changed a place, her edit wins. `diff` isn't otherwise required.
- `edit` doesn't add an item. Setting anything in one does.
- There's one trial at a time, and no way to go live without one. It has to change something, and
  it empties its owner's draft.
- A trial's time is elapsed time, so changing the machine's date doesn't move its end. There's no
  longest trial, and a restart ends one at once.
- On a full disk `confirm` is refused, but a revert is saved in the store's reserve, however large
  the settings are.
- A `revert` that can't be saved is refused, and the trial still ends at its deadline. Until then
  the machine keeps the trial's settings.
- A trial ends on time even if no write works. The history gets its record, with that later date,
  once one does. If the server restarts before then, the record gives the restart as the reason.
- A `confirm` is for the trial that its connection last started, or was shown by `status` or on
  signing in. So one that's held up can't keep a later trial, and a connection that was already open
  needs `status` before it can confirm a trial from another. `revert` ends whichever is running.
- A `confirm` was sent ahead if its newline arrived before the trial's reply was sent. If over 8 MiB
  was waiting by then, all that she sends counts as sent ahead until the backlog is under that.
- A `confirm` counts from when its turn to be saved comes, even if saving it runs past the deadline.
  Until it's saved, others see the older settings and the machine is given them. It's then given
  the newly confirmed ones again.
- When memory is short, a command that needs more closes its connection. That can be a `revert`, if
  the store is due to compact a large tree, so she should try again. The trial still ends on time.
- Any operator can `recall` a reverted trial, until the next one starts.
- Signing in says whose trial is running and for how long, and leaves its differences to `status`.
- An operator gets no notice of what she did herself, even on another connection.
- Restarting with a different schema doesn't change the confirmed settings, which are applied as they
  are. What no longer fits has to be set again, or deleted by its full name, before the next trial.
- A connection is closed after a first line that isn't a valid `login`, a line of over 4,096 bytes,
  or an hour of silence (a minute before signing in).
- A tree has at most 10,000 values and items, and a draft writes at most that many. A schema is at
  most 8 levels deep.
- `check` and `trial` list at most 100 problems, and say if there are more.
- Sections and settings are in ASCII order even if their names are numbers. So are the items that `?`
  offers, and the problems that `check` and `trial` list.
- A text is at most 1,000 bytes, with no control characters. A name is 1 to 64 letters, digits or
  `- _ . / : @`.
- The history keeps the latest 100,000 events, and `history` shows 20 unless it's given a count.
- After a start, a revert or a `sync`, the confirmed settings get one run before the next trial's.
  All the reverts and `sync`s that come before that run begins share it.
- `sync` is refused during a trial, until that has been confirmed or has ended. The confirmed settings
  would take the trial's place on the machine, against rule 7.
- A run that's under way when `sync` comes doesn't count for it, but its failure, or its success
  after one, is reported as usual.
- `sync` saves nothing, so it works when no write does. It leaves every draft, every review and what
  `recall` brings back as they are.
- A trial that couldn't be applied, or was reverted before it was, has still emptied her draft.
- While a trial is being applied, that's the reason given for refusing anyone's `confirm`.
- A run that's due but hasn't begun counts as being applied, in `status` and the greeting.
- A row of failures to restore ends when any run succeeds, or the server restarts. `applied after
  all` is recorded if that run is of the confirmed settings, even if a failed trial came between.
- The history's lines about restoring are saved, and noticed, once a write works. One of them may be
  the `Latest:` line of `status` and the greeting.
- A run is stopped by SIGTERM, and SIGKILL a second later. WHY has only what it wrote before that.
- What a failed run leaves behind is left alone, unless the run had to be stopped.
- A server that's told to stop lets a run with the confirmed settings finish, and makes one that's
  due, but doesn't retry. A `trial` that's still waiting is told that the server is stopping.

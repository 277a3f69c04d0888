# Notes

## Open questions about the spec
- **What do live settings control?** The spec names nothing for them to be applied to. So the server
  keeps them and shows them, and changes nothing else on its machine.
- **Does a trial go on through a restart?** The spec could mean that it keeps its deadline. Here a
  restart ends it at once, since restarting is what someone does to a machine that's been cut off.
- **Does she have to run `diff` before every trial?** The spec says that she reviews the differences,
  but not that it's enforced. Here it's required only if the live settings changed under her draft,
  and her own later edits don't call for another.
- **Who may connect?** The spec doesn't say. Here each operator signs in with a token, so that the
  history can name her. The connection isn't encrypted.
- **Is there a longest trial?** The spec gives none, so a mistyped `trial 5y` is accepted.
- **What's live while a last-moment `confirm` is being saved?** Here others see the older settings
  from the deadline until it's saved. They could wait instead, but then a stuck disk would stop `show`.
- **Should the server start if the confirmed settings don't fit a new schema?** Here it does, so
  that she can mend them. Until then a text that's now declared a reference may name a missing item.

## Rules that must always hold
1. An abbreviation is accepted only when it matches one command in the current mode.
2. A draft that refers to a missing item can't go live.
3. If I don't confirm a trial in time, I get exactly the last confirmed settings back, even after a
   restart, and the history says why.
4. The confirmed settings change only when I confirm my own trial in time, and then they stay.
5. The differences that I review are all that my trial changes.
6. Nobody sees or changes anything before signing in.

## Other rules
- A name in full is accepted even if a longer name begins with it. Case matters.
- A draft belongs to its connection, and is lost with it. `quit` and `recall` are refused while it
  has changes.
- A draft is a set of edits to whatever is live. If the live settings change under it, even if
  they then change back, `trial` is refused until its author has run `diff` again. Where both
  changed a place, her edit wins.
- `edit` doesn't add an item. Setting anything in one does.
- There's one trial at a time, and no way to go live without one. It has to change something, and
  it empties its owner's draft.
- A trial's time is elapsed time, so changing the machine's date doesn't move its end.
- On a full disk `confirm` is refused, but a revert is saved in the store's reserve, however large
  the settings are. If no write works at all, `revert` says that nothing has changed.
- A trial ends on time even if no write works. The history gets its record, with that later date,
  once one does. If the server restarts before then, the record gives the restart as the reason.
- A `confirm` is for the trial that its connection last started, or was shown by `status` or on
  signing in. So one that's held up can't keep a later trial, and a connection that was already open
  needs `status` before it can confirm a trial from another. `revert` ends whichever is running.
- A `confirm` counts from when its turn to be saved comes, even if saving it runs past the deadline.
- When memory is short, a command that needs more closes its connection. That can be a `revert`, if
  the store is due to compact a large tree, so she should try again. The trial still ends on time.
- Any operator can `recall` a reverted trial, until the next one starts.
- Signing in says whose trial is running and for how long, and leaves its differences to `status`.
- An operator gets no notice of what she did herself, even on another connection.
- Restarting with a different schema doesn't change the confirmed settings. What no longer fits has
  to be set again, or deleted by its full name, before the next trial.
- A connection is closed after a first line that isn't a valid `login`, a line of over 4,096 bytes,
  or an hour of silence (a minute before signing in).
- A tree has at most 10,000 values and items, and a draft writes at most that many. A schema is at
  most 8 levels deep.
- `check` and `trial` list at most 100 problems, and say if there are more.
- A text is at most 1,000 bytes, with no control characters. A name is 1 to 64 letters, digits or
  `- _ . / : @`.
- The history keeps the latest 100,000 events, and `history` shows 20 unless it's given a count.

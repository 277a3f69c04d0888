# Reviews

## 2027-01-06, at c8d014d
**No bug found.** The built server was driven over TCP, with real `--apply` programs.

Tried:
- The `sync` ticket's cases, apart from a server without `--apply`, and a stream of `sync`s that
  meets a SIGTERM.
- Four connections racing `trial`, `confirm`, `revert` and `sync` with an unreliable program. In
  about 1,200 runs, no draft was applied and the machine always ended with what was live. In as many
  more, which each took a file lock, none overlapped.
- SIGKILL during a run, Ctrl-C, a 70-second restore at a shutdown, services left behind across a
  restart, and 1,500 trials in a row. The program's umask, signals and open files.
- Odd quoting, `?`, addresses and numbers, the longest line, half a line, trials from 1µs to the
  longest, strangers, wrong schemas, and a new schema that turns a setting into a section.
- Data that's cut short, removed while in use, behind a link, or opened by a second server.
- Trees of nearly 10,000 long values at the greatest depth. The slowest command took 5 seconds, and
  the server used 411 MB.

Not tried: a full disk, short memory, and a program that uses sudo.

### For the owner to decide
Each of these was seen, and could hurt a user. None is counted as a bug, since it's how the server
library starts or stops, or could fairly be wanted. The worst is first.

1. **A hangup leaves the trial on the machine.** Start the server in a terminal, as README.md shows,
   with `--apply`. Confirm the hostname `a`, try `b` for 3s, and close the terminal. The server dies
   of SIGHUP, and five seconds past the deadline the program's last input is still `b`. SIGTERM and
   Ctrl-C do give it `a`. If that terminal is an SSH session, a trial that cuts her off can end the
   very server that should rescue her. Should a hangup restore too, or should README.md tell her to
   use a service manager?
2. **A start that can't listen doesn't restore.** Confirm `a`, try `b` for 2s, SIGKILL the server,
   and let something else take its port. Each of three starts exits with 1 and runs nothing, so the
   machine keeps `b`. A trial could itself be the cause, by taking away the address in `--listen`
   (that wasn't tried). Should the confirmed settings be applied before it gives up?
3. **A start with no data gives the machine `{}`, with no trial.** Confirm `a`, lose the data folder,
   and start again. The program gets `{}` at once. The same goes for a first start on a working
   machine, or a start in the wrong folder. A program that "sets everything each time", as README.md
   advises, would clear the machine's settings for good. The log warns and suggests `DATA_THERE=1`,
   which README.md doesn't mention.
4. **A shutdown that fails to restore looks clean.** During a trial, make the program hang, and send
   SIGTERM. The run times out, and the server exits with 0 and logs nothing. The history has the
   failure, but she can't read it until the next start. Should the log or the exit code say so?
5. **A network with no prefix length is taken as one host.** `set route r destination 10.1.0.0` is
   accepted as `10.1.0.0/32`. `diff` and `show` have the `/32`, but `trial` doesn't need them.

**Decided:** cases 1 to 3 are mended, and the others stay as they are. So does refusing `sync` during
a trial, which is now a rule in NOTES.md.

## 2027-01-06, at a9f46c9
**No bug found.** This review drove the built server where the one above didn't.

Tried:
- Short memory, with `STET_MEMORY` from 64M to 512M, and other operators' drafts filling it during a
  trial of up to 9,800 long values. Connections closed as NOTES.md says, and each trial was undone.
- Writes that failed for over a minute during a trial, by a limit on file size, and then worked. The
  machine was restored, even with the log's pipe full, and the history caught up.
- Floods of silent and noisy strangers at a trial's deadline, with 64 to 1,024 open files allowed.
- 150 races between `trial`, `confirm` and SIGTERM. The machine always had what the next start showed.
- Data from a real build from before `--apply` (e7c8bb0), with a trial running, and going back to it.
- 42 changes of schema, among settings, sections, lists, references, choices and a new name.
- 3,000 odd texts, through `show`, back into `set` and on to the program's JSON. All were unchanged.
  Also 40,000 random lines, IPv6 forms, CRLF, a half-closed connection and odd values of `TOKENS`.
- 51,000 trials, which overflow the history, and then a restart. 4,990 `delete`s took 2 seconds.
- Programs that stop or kill themselves, want a terminal, exit with 0 once they've timed out, or
  leave a process holding their input.

Not tried: a disk that's really full, memory that the system itself refuses, and sudo.

### For the owner to decide
As above, each was seen and could hurt a user, but is the server library's way or could fairly be
wanted. The worst is first.

1. **A `confirm` that was sent ahead keeps a trial that cuts her off.** With a program that takes a
   second, paste `trial 1m` and `confirm` together, and close the connection 0.3 seconds later. The
   trial is confirmed when its run ends, though nothing was heard from her after it took effect.
   Should a `confirm` count only if it arrives after the trial's reply?
2. **A second Ctrl-C abandons the restoring.** Confirm the hostname `a`, try `b`, and send SIGINT
   twice, half a second apart, with the same program. The server dies at once, and the machine keeps
   `b`. Nothing is printed after the first to say why she should wait. A second SIGTERM is harmless.
3. **A stop that signals the program too leaves the trial on the machine.** Revert `b`, and during
   that run send SIGTERM to both the server and the program. The server doesn't retry, as NOTES.md
   says, and exits with 0 while the machine keeps `b`. systemd signals all of a service's processes
   by default (it wasn't tried). Should README.md say to signal only the server?
4. **Mending a failed trial without `recall` loses its other edits.** Set an MTU and a hostname that
   the program rejects, and enter `trial 5m`. After `error: trial 1 couldn't be applied`, set a good
   hostname, and enter `trial 5m` and `confirm`. Only the hostname is kept, and `recall` has nothing.
   A refused `trial` keeps her draft, and this error doesn't say that it's been emptied. Should it?
5. **Numbered items are ordered as text.** A filter's rules 5, 10, 20 and 100 reach the program, and
   `show`, as 10, 100, 20, 5. A program that installs them in the order given builds the wrong
   firewall. README.md says nothing of order.
6. **With few open files allowed, strangers can hold off a restore.** Under `ulimit -n 128`, open 300
   connections a second that each send one wrong line and stay open. Twelve seconds past the deadline
   the machine still had the trial. Under 64, `status` gave the reason as `couldn't be started`. It
   didn't happen under 256 or 1,024.
7. **A token with a space in it can't sign in.** The server starts with
   `TOKENS='ann:correct horse battery staple'`, but that `login` gets `error: sign in first`.

**Decided:** cases 1 and 5 are mended, and the others stay as they are.

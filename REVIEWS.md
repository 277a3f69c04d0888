# Reviews

## 2027-01-06, at c8d014d
**No bug found.** The built server was driven over TCP, with real `--apply` programs.

Tried:
- The `sync` ticket's cases, apart from a server without `--apply`, and a stream of `sync`s that
  meets a SIGTERM.
- Four connections racing `trial`, `confirm`, `revert` and `sync` with an unreliable program. In
  about 1,200 runs, no draft was applied and the machine always ended with what was live. In as many
  more, which each took a file lock, none overlapped.
- SIGKILL during a run, Ctrl-C, a 70-second restore at a shutdown, services left behind across a
  restart, and 1,500 trials in a row. The program's umask, signals and open files.
- Odd quoting, `?`, addresses and numbers, the longest line, half a line, trials from 1µs to the
  longest, strangers, wrong schemas, and a new schema that turns a setting into a section.
- Data that's cut short, removed while in use, behind a link, or opened by a second server.
- Trees of nearly 10,000 long values at the greatest depth. The slowest command took 5 seconds, and
  the server used 411 MB.

Not tried: a full disk, short memory, and a program that uses sudo.

### For the owner to decide
Each of these was seen, and could hurt a user. None is counted as a bug, since it's how the server
library starts or stops, or could fairly be wanted. The worst is first.

1. **A hangup leaves the trial on the machine.** Start the server in a terminal, as README.md shows,
   with `--apply`. Confirm the hostname `a`, try `b` for 3s, and close the terminal. The server dies
   of SIGHUP, and five seconds past the deadline the program's last input is still `b`. SIGTERM and
   Ctrl-C do give it `a`. If that terminal is an SSH session, a trial that cuts her off can end the
   very server that should rescue her. Should a hangup restore too, or should README.md tell her to
   use a service manager?
2. **A start that can't listen doesn't restore.** Confirm `a`, try `b` for 2s, SIGKILL the server,
   and let something else take its port. Each of three starts exits with 1 and runs nothing, so the
   machine keeps `b`. A trial could itself be the cause, by taking away the address in `--listen`
   (that wasn't tried). Should the confirmed settings be applied before it gives up?
3. **A start with no data gives the machine `{}`, with no trial.** Confirm `a`, lose the data folder,
   and start again. The program gets `{}` at once. The same goes for a first start on a working
   machine, or a start in the wrong folder. A program that "sets everything each time", as README.md
   advises, would clear the machine's settings for good. The log warns and suggests `DATA_THERE=1`,
   which README.md doesn't mention.
4. **A shutdown that fails to restore looks clean.** During a trial, make the program hang, and send
   SIGTERM. The run times out, and the server exits with 0 and logs nothing. The history has the
   failure, but she can't read it until the next start. Should the log or the exit code say so?
5. **A network with no prefix length is taken as one host.** `set route r destination 10.1.0.0` is
   accepted as `10.1.0.0/32`. `diff` and `show` have the `/32`, but `trial` doesn't need them.

`sync` is refused during a trial, which the ticket doesn't ask for. NOTES.md has that question.

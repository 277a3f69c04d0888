# Notes

## Open questions about the spec
- **What do live settings control?** The spec names nothing for them to be applied to. So the server
  keeps them and shows them, and changes nothing else on its machine.
- **Does a trial go on through a restart?** The spec could mean that it keeps its deadline. Here a
  restart ends it at once, since restarting is what someone does to a machine that's been cut off.
- **Who may connect?** The spec doesn't say. Here each operator signs in with a token, so that the
  history can name her. The connection isn't encrypted.

## Rules that must always hold
1. An abbreviation is accepted only when it matches one command in the current mode.
2. A draft that refers to a missing item can't go live.
3. If I don't confirm a trial in time, I get exactly the last confirmed settings back, even after a
   restart, and the history says why.
4. The confirmed settings change only when I confirm my own trial in time, and then they stay.
5. The differences that I review are all that my trial changes.
6. Nobody sees or changes anything before signing in.

# Reviews

## 2027-01-07, at c1358e1

**No bug was found.** All of this was tried on the built switch, on real sockets:

- The ticket's six cases, and the README's visit.
- 450 random runs of 150 steps against a new model, with split and 4 KB frames, malformed DIALs,
  messages sent during a wait, and disconnections. Every reply matched.
- 12 handsets that dialed each other as they were rung, for about 190,000 DIALs. No call rang twice
  or timed out, and both sides always heard the same outcome.
- 10,000 terminals on one extension, half of them dialing at once. All 5,000 calls rang within 0.3
  seconds, opened their doors, and were released within a second of SIGTERM.
- Frames that stall before, during and after a wait, both sides of the 64 KB limit, a ring of over a
  minute, every type byte, added elements that look like HTTP, TLS or STUN, and a restart.

### For the owner to decide

Each of these was seen, and could hurt a user. README.md or NOTES.md names all but the last two.

1. **A stranger can open a door.** One who registers 101 and waits ahead of the resident gets the
   door's call, and can answer and unlock it. The resident's handset is sent nothing. You've
   accepted this.
2. **A stalled DIAL takes a flat off the switch.** A waiting handset sends five bytes of a DIAL. Ten
   seconds later it's cut off, and a visitor gets cause 10. If the visitor calls at nine seconds, it
   rings for one second and the visitor is told "rejected". The ticket says that such a handset "is
   still waiting", with no time limit, and before the ticket it still rang. This is NOTES.md's
   second open question.
3. **One stuck handset blocks its flat.** The first in line floods `05 00 00` and reads nothing. For
   a minute, one call after another times out, while a second handset waits and never rings. One
   that's merely silent costs one call.
4. **A DIAL can go unanswered, against rule 10.** A waiting handset sends WAIT 21,840 more times, as
   one that repeats it every 30 seconds would in eight days without a call. Its DIAL then has no
   reply until someone rings it, and gets cause 9. With 21,839, it's served at once. A DIAL also has
   no reply if it follows one stray RELEASE and arrives along with a half-close.
5. **A visitor can wait out the ring time for nobody.** If a flat's only handset disconnects just as
   the call is placed, the visitor hears nothing until the timeout.
6. **A handset can open a door before it's called.** Offer numbers are easy to guess. On a fresh
   switch, a waiting handset sends response 4 and OPEN for offer 2. The next door to dial it is
   answered and unlocked at once. A test expects the early response to count, but rule 7 says that
   the terminal "asks during that call". It gives the handset no power that it lacks once it rings.
7. **At SIGTERM, what a waiting handset had sent is served.** A SETUP gets an OUTCOME, and a second
   WAIT gets WAITING, where README.md says that they have no reply until it rings or dials, and are
   then refused. The connection closes straight afterwards, and no terminal rang in these tries.

### What's called proved

In a scratch copy, all 219 claims were still proved with both of these slips in `serve_wait`:

- A sleep between `take_offer` and `stop_waiting`. A call that came in between rang nowhere and
  timed out, in place of getting busy. README.md called it proved that a terminal "doesn't leave the
  line to dial if a call has already fallen to it". Only the check beforehand is proved.
- No refusal of a DIAL that was read just as a call fell to its terminal.

The committed code has neither slip, and the tests catch each. README.md now calls both only tested.

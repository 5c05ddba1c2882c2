# Reviews

## 2027-01-07, at c1358e1

**No bug was found.** All of this was tried on the built switch, on real sockets:

- The ticket's six cases, and the README's visit.
- 450 random runs of 150 steps against a new model, with split and 4 KB frames, malformed DIALs,
  messages sent during a wait, and disconnections. Every reply matched.
- 12 handsets that dialed each other as they were rung, for about 190,000 DIALs. No call rang twice
  or timed out, and both sides always heard the same outcome.
- 10,000 terminals on one extension, half of them dialing at once. All 5,000 calls rang within 0.3
  seconds, opened their doors, and were released within a second of SIGTERM.
- Frames that stall before, during and after a wait, both sides of the 64 KB limit, a ring of over a
  minute, every type byte, added elements that look like HTTP, TLS or STUN, and a restart.

### For the owner to decide

Each of these was seen, and could hurt a user. README.md or NOTES.md names all but the last two.

1. **A stranger can open a door.** One who registers 101 and waits ahead of the resident gets the
   door's call, and can answer and unlock it. The resident's handset is sent nothing. You've
   accepted this.
2. **A stalled DIAL takes a flat off the switch.** A waiting handset sends five bytes of a DIAL. Ten
   seconds later it's cut off, and a visitor gets cause 10. If the visitor calls at nine seconds, it
   rings for one second and the visitor is told "rejected". The ticket says that such a handset "is
   still waiting", with no time limit, and before the ticket it still rang. This is NOTES.md's
   second open question.
3. **One stuck handset blocks its flat.** The first in line floods `05 00 00` and reads nothing. For
   a minute, one call after another times out, while a second handset waits and never rings. One
   that's merely silent costs one call.
4. **A DIAL can go unanswered, against rule 10.** A waiting handset sends WAIT 21,840 more times, as
   one that repeats it every 30 seconds would in eight days without a call. Its DIAL then has no
   reply until someone rings it, and gets cause 9. With 21,839, it's served at once. A DIAL also has
   no reply if it follows one stray RELEASE and arrives along with a half-close.
5. **A visitor can wait out the ring time for nobody.** If a flat's only handset disconnects just as
   the call is placed, the visitor hears nothing until the timeout.
6. **A handset can open a door before it's called.** Offer numbers are easy to guess. On a fresh
   switch, a waiting handset sends response 4 and OPEN for offer 2. The next door to dial it is
   answered and unlocked at once. A test expects the early response to count, but rule 7 says that
   the terminal "asks during that call". It gives the handset no power that it lacks once it rings.
7. **At SIGTERM, what a waiting handset had sent is served.** A SETUP gets an OUTCOME, and a second
   WAIT gets WAITING, where README.md says that they have no reply until it rings or dials, and are
   then refused. The connection closes straight afterwards, and no terminal rang in these tries.

### What's called proved

In a scratch copy, all 219 claims were still proved with both of these slips in `serve_wait`:

- A sleep between `take_offer` and `stop_waiting`. A call that came in between rang nowhere and
  timed out, in place of getting busy. README.md called it proved that a terminal "doesn't leave the
  line to dial if a call has already fallen to it". Only the check beforehand is proved.
- No refusal of a DIAL that was read just as a call fell to its terminal.

The committed code has neither slip, and the tests catch each. README.md now calls both only tested.

## 2027-01-07, a second review, at a737933

**One bug was found.**

### A caller that has been ringing for 10 seconds is cut off if its next frame arrives in pieces

Start `tmp/main --listen 127.0.0.1:7100`, and run this in bash:

```bash
exec 3<>/dev/tcp/127.0.0.1/7100 4<>/dev/tcp/127.0.0.1/7100
printf '\x01\x00\x05\x81\x03101\x02\x00\x00' >&3; sleep 1         # REGISTER 101, WAIT
printf '\x05\x00\x0e\x82\x02\x00\x07\x83\x03200\x84\x03101' >&4   # DIAL 7, from 200 to 101
sleep 12
printf '\x07' >&4; sleep 0.1; printf '\x00\x00' >&4               # RELEASE, in two pieces
timeout 3 cat <&4 >/dev/null; echo $?                             # 124 if it's still connected
```

**The right answer** is 124. The door gets OUTCOME 7 timed out, and stays connected. NOTES.md gives
a frame 10 seconds from its first byte, and this one took a tenth of a second. The ticket for
connected calls says that after giving up, "the connection stays open".

**The switch** sent the OUTCOME and closed the connection as soon as the `07` arrived, so this
prints 0. It prints 124 with `sleep 8`, and a RELEASE that's sent whole is fine too. Other forms:

- **A flat drops off the switch.** A waiting handset dials a wrong number, and then dials the
  concierge. It gives up in the same way after 12 seconds, and is cut off. A visitor who calls that
  flat then gets cause 10.
- **A call that wasn't given up is lost.** The door sends a WAIT in two pieces at 12 seconds. It
  should get cause 9 and go on ringing. Both sides are told "timed out", the door is cut off, and
  the resident's answer a second later gets cause 11.
- **A connected call is ended.** The door begins a frame at 9 seconds, and the resident answers and
  stays at 9.5. At 10, when that frame is a second old, the door is cut off and the resident gets
  RELEASED 1. The resident's OPEN then gets cause 12.

It happens to door panels and to terminals that aren't waiting, and it did at db337f3, before the
latest ticket. It didn't happen in any try where the DIAL itself ended a wait.

### What else was tried

All of this was on the built switch, on real sockets, and showed no other bug:

- About 40 timed runs in which a frame is split across a wait, a ring, a call or its end, or is
  followed by a half-close.
- 300 random runs with only the old codes, against the build from before connected calls (45de19f).
  All 8,512 replies were the same, as rule 9 asks.
- 14,000 terminals, each on its own extension, in 7,000 connected calls. All were released 0.6
  seconds after SIGINT. TCP keepalive is on, and memory didn't grow over 20,000 calls in a row.
- Resets in each state, a close behind 90 KB of unread input, and a switch that's paused past its
  ring time and talk time.
- Times from a microsecond to 290 years, invalid times, and a switch that one address has filled.
  Calls that were up went on, and another address could still call.

### For the owner to decide

This is in addition to the seven above.

8. **A handset that floods OPEN keeps a door unlocking long after the call.** With `--talk-time
   20s`, one sent 27 million OPENs. The door read as fast as it could, and was still sent UNLOCKs
   for 68 seconds after the handset had RELEASED. Only then was it told. At SIGTERM, a door that's
   behind in this way is reset after 3.5 seconds, with no RELEASED. This follows from one UNLOCK for
   each OPENING, and NOTES.md says that a door may be owed some, but nothing limits how many. Other
   callers weren't held up.

# Notes

## Rules that must always hold
1. A message is read exactly as it was written.
2. A message whose mandatory elements are missing or out of order is never acted on, and its sender
   is told which element is at fault.
3. An element from a newer terminal changes nothing if its must-understand bit is clear. If the bit
   is set, the message is refused with that element's tag.
4. My call rings at one terminal at most, and only at the extension that I called.
5. I get exactly one final outcome for my call: answered, rejected, busy or timed out.
6. I'm told that my call was answered only if the terminal that it rang at answered it, and that
   terminal is told the same outcome as I am.
7. My door is told to unlock only when the terminal that answered my call asks during that call, and
   1,000 times at most. It's told once for each OPENING that the terminal is sent, unless my
   connection ends.
8. Each side of a connected call gets exactly one RELEASED, unless its connection ends, and both
   name the same releaser.
9. An intercom that uses none of the codes for connected calls (types `05` to `07` and `27` to `29`,
   and response 4) is never sent one, and gets the answers that it got before they were added.
10. If I dial while I wait, my DIAL is served at once, unless a call has rung here first. Once it
    has ended my wait, I'm not rung until I ask to wait again.
11. I'm cut off for a slow frame once it has had 10 seconds, and never sooner. They count from its
    first byte, or from its turn if I sent it ahead. While I wait, only a DIAL with nothing ahead of
    it has its turn.
12. A handset that has gone, or has stopped reading, costs its flat one call at most each time it
    waits.

Rules 2 and 3 have one exception, which the owner has accepted. If a connection's first bytes have
STUN's `21 12 a4 42` at offset 4 or 6, as an added element could put there, it's closed with no
reply. That keeps a web page from sending frames from its visitor's browser.

Rule 9 has these exceptions, which the owner has accepted:
- A handset that has stopped reading leaves the line with the first call that falls to it.
- A waiting terminal's messages are refused before it rings, once they reach README.md's limit.
- A call whose terminal disconnects before it rings, with no other free, is rejected at once.

## Other rules

### Messages
- The top bit is part of a tag's identity. `04` isn't the element `84` with its bit cleared, but an
  unknown one, so it can't stand in for a mandatory element.
- An element that belongs to another type of message counts as unknown. A skipped element isn't
  passed on to the callee.
- Of several faults in a message, the first of these is named: its size, its type, a truncated
  element, an unknown must-understand element, a missing element, a repeated or misplaced one, and
  an invalid value. Of elements that are out of order, it's the first that isn't in its place.

### Who rings
- Extensions are compared digit by digit, so 101 and 0101 are different. A connection registers
  once. A caller needn't register, and its calling extension is taken on trust.
- Several terminals may register one extension, and an offer goes to the one that has waited
  longest. If that one hangs up just before it takes the offer, it goes to the next. Once it has
  rung, it isn't passed on. So a terminal that loses power while it waits can cost one call, until
  TCP keepalive drops it some minutes later.
- While a terminal rings, anything but a RESPOND to that offer is refused.

### Messages that cross
- If a call has fallen to a waiting terminal by the time that its DIAL is read, the call wins and
  the DIAL gets cause 9, unless the terminal is seen to have hung up first.
- A RESPOND or an OPEN that was sent during a wait counts from when it's read, even if it guessed
  the offer's number.
- A RESPOND that crosses its offer's timeout changes nothing, and nor does an OPEN or a RELEASE that
  crosses the end of its call. Its sender is told of that end first. A RESPOND may then get cause
  11, while an OPEN gets 12 and a RELEASE gets 9.
- A call whose caller gives up or hangs up at once may ring for an instant, or not at all.

### Peers that don't read
- A waiting terminal that isn't reading is sent the OFFER that fell to it once it has caught up, and
  may still answer within the ring time.
- A side that doesn't read holds up neither the ring time nor the talk time for the other. So
  OPENING says that the door is owed an UNLOCK, and not that it has had it.

### When the switch ends a connection
- A connection that holds up the switch's replies for a minute is cut off. One that hasn't
  registered is closed after 60 idle seconds, and a terminal may be silent for any time.
- A side that's cut off for cause 1 or for a slow frame has hung up, but isn't sent a RELEASED. A
  caller that was dialing is still sent its OUTCOME, by rule 5.
- At SIGTERM, pending offers end as timeouts within a second, and both sides are told. What a
  waiting terminal had sent may be served before its connection closes.

# Notes

## Rules that must always hold
1. A message is read exactly as it was written.
2. A message whose mandatory elements are missing or out of order is never acted on, and its sender
   is told which element is at fault.
3. An element from a newer terminal changes nothing if its must-understand bit is clear. If the bit
   is set, the message is refused with that element's tag.
4. My call rings at one terminal at most, and only at the extension that I called.
5. I get exactly one final outcome for my call: answered, rejected, busy or timed out.
6. I'm told that my call was answered only if the terminal that it rang at answered it, and that
   terminal is told the same outcome as I am.
7. My door is told to unlock only when the terminal that answered my call asks during that call, and
   once for each OPENING that it's sent, unless my connection ends.
8. Each side of a connected call gets exactly one RELEASED, unless its connection ends, and both
   name the same releaser.
9. An intercom that uses none of the codes for connected calls (types `05` to `07` and `27` to `29`,
   and response 4) is never sent one, and gets the answers that it got before they were added.
10. If I dial while I wait, my DIAL is served at once, unless a call has rung here first.
11. Once my DIAL has ended my wait, I'm not rung until I ask to wait again.
12. I'm never cut off for a slow frame until it has had 10 seconds from its first byte, or from its
    turn if I sent it ahead.
13. My door is sent 1,000 UNLOCKs at most in one call.
14. A handset that has gone, or has stopped reading, costs its flat one call at most each time it
    waits.

Rules 2 and 3 have one exception, which the owner has accepted. If a connection's first bytes have
STUN's `21 12 a4 42` at offset 4 or 6, as an added element could put there, it's closed with no
reply. That keeps a web page from sending frames from its visitor's browser.

Rule 9 has these exceptions, which the owner has accepted:
- A handset that has stopped reading leaves the line with the first call that falls to it.
- A waiting terminal's messages are refused before it rings, once 65,536 bytes have no reply.
- A call whose terminal disconnects before it rings, with no other free, is rejected at once.

## Other rules
- The top bit is part of a tag's identity. `04` isn't the element `84` with its bit cleared, but an
  unknown one, so it can't stand in for a mandatory element.
- Several terminals may register one extension, and an offer goes to the one that has waited
  longest. Once it has rung there, it isn't passed on. So a terminal that loses power while it
  waits can cost one call, until TCP keepalive drops it some minutes later.
- A terminal that isn't reading takes the call that falls to it, and so leaves the line. It's sent
  the OFFER once it has caught up, and may still answer within the ring time. A connection that
  holds up the switch's replies for a minute is cut off.
- A terminal can only stop waiting by dialing or disconnecting. Anything but a DIAL that it sends
  while it waits, even a RELEASE, has no reply until someone calls it, a whole DIAL follows or
  65,536 bytes have no reply. It's then refused as it would be in a call, and ahead of that DIAL,
  even a malformed one.
- Only the whole messages among those 65,536 bytes are refused, and the count starts again with the
  rest. A frame that's too large gets cause 1 and ends the connection, as ever.
- A waiting terminal that stalls partway through a DIAL is cut off after 10 seconds.
- A RESPOND or an OPEN that was sent during a wait counts from when it's read, even if it guessed
  the offer's number.
- A DIAL ends the wait however the call turns out, even with busy or cause 10. A malformed one
  doesn't, and the terminal keeps its place.
- If a call has fallen to a waiting terminal by the time that its DIAL is read, the call wins. The
  terminal rings, and the DIAL gets cause 9. If it's seen to have closed first, its DIAL is served.
- Anyone who can reach the switch may use any extension. A caller needn't register, and its calling
  extension is taken on trust.
- A caller that hangs up ends its offer as a timeout. A terminal that disconnects while it rings
  ends the offer as a rejection.
- Of several faults in a message, the first of these is named: its size, its type, a truncated
  element, an unknown must-understand element, a missing element, a repeated or misplaced one, and
  an invalid value. Of elements that are out of order, it's the first that isn't in its place.
- An element that belongs to another type of message counts as unknown. A skipped element isn't
  passed on to the callee.
- Extensions are compared digit by digit, so 101 and 0101 are different. A connection registers
  once.
- A caller that closes its sending side has hung up. That's noticed while it has an offer pending,
  so a terminal may ring for an instant. It's still sent that offer's outcome, and then the
  connection ends. What it had sent after a SETUP has no reply, unless that's over 64 KB and the
  hang-up is noticed late. What it had sent after a DIAL is served first.
- A waiting terminal that closes its sending side has disconnected. A DIAL that arrives along with
  the close is still served, whatever came before it. If that DIAL gets busy or cause 10, anything
  after it but another DIAL may be refused or have no reply.
- If a waiting terminal disconnects just before it takes an offer, the offer goes to the extension's
  next waiting terminal. If none is free to take it, it ends at once as rejected.
- A RESPOND that crosses its offer's timeout changes nothing. The terminal gets ENDED with the
  timeout, and may then get REFUSED with cause 11.
- While a terminal rings, anything but a RESPOND to that offer is refused.
- A frame has to arrive within 10 seconds of its first byte, or of its turn if it was sent ahead.
  While a terminal waits, only a DIAL with nothing ahead of it has its turn. A connection that
  hasn't registered is closed after 60 idle seconds, and a terminal may be silent for any time.
- At SIGTERM, pending offers end as timeouts within a second, and both sides are told. Connected
  calls are released by the switch within a second. What a waiting terminal had sent may be served
  before its connection closes.
- A DIAL that's given up at once may ring for an instant, or not at all.
- An OPEN or a RELEASE that crosses the end of its call changes nothing. Its sender is told of that
  end, and then gets cause 12 or 9.
- A side of a connected call that closes its sending side has released. It's still sent the UNLOCKs
  that it's owed and its RELEASED, and then the connection ends.
- If the switch closes a connection for cause 1 or for a frame that stalls, that side has hung up.
  A caller that was dialing is still sent its OUTCOME, by rule 5. Neither side is sent a RELEASED
  on a connection that's closed in that way.
- A side that doesn't read what it's sent holds up neither the ring time nor the talk time for the
  other side. So OPENING says that the door is owed an UNLOCK, and not that it has had it.

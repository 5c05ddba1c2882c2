# Notes

## Open questions
SPEC.md leaves these open. Each has the answer that the switch gives today.

- **May a first frame look like STUN?** No, and that's the one known exception to rules 2 and 3. If
  a connection's first bytes have `21 12 a4 42` at offset 4 or 6, as an added element could put
  there, it's closed with no reply. The listener does that so that a web page can't send frames
  from its visitor's browser, and there's no sign-in to stop one otherwise. `http: true` in
  `session.options` would lift both the exception and that protection.
- **Is the top bit part of a tag's identity?** Yes. `0x04` isn't the element `0x84` with its bit
  cleared, but another, unknown element, so it can't stand in for a mandatory one.
- **May several terminals register one extension?** Yes. They wait in line, and an offer goes to the
  one that has waited longest. If that one declines or disappears, the offer isn't passed on, since
  it may reach only one terminal. So a terminal that loses power while it waits can cost one call,
  even with another in line, until TCP keepalive drops it some minutes later.
- **Can a terminal stop waiting?** Only by disconnecting. A SETUP that it sends while it waits has no
  reply until someone calls it, and is then refused with cause 9. The alternative is a message that
  ends a wait.
- **Who may use an extension?** Anyone who can reach the switch. The spec has no credentials, so a
  caller needn't register, and the calling extension in a setup is taken on trust.
- **Which of the four outcomes is a hang-up?** A caller that hangs up ends its offer as a timeout. A
  terminal that disconnects while it rings ends the offer as a rejection.

## Rules that must always hold
1. A message is read exactly as it was written.
2. A message whose mandatory elements are missing or out of order is never acted on, and its sender
   is told which element is at fault.
3. An element from a newer terminal changes nothing if its must-understand bit is clear. If the bit
   is set, the message is refused with that element's tag.
4. My call rings at one terminal at most, and only at the extension that I called.
5. I get exactly one final outcome for my call: answered, rejected, busy or timed out.
6. I'm told that my call was answered only if the terminal that it rang at answered it, and that
   terminal is told the same outcome as I am.

## Other rules
- Of several faults in a message, the first of these is named: its size, its type, a truncated
  element, an unknown must-understand element, a missing element, a repeated or misplaced one, and
  an invalid value. Of elements that are out of order, it's the first that isn't in its place.
- An element that belongs to another type of message counts as unknown. A skipped element isn't
  passed on to the callee.
- Extensions are compared digit by digit, so 101 and 0101 are different. A connection registers once.
- A caller that closes its sending side has hung up. That's noticed while it has an offer pending,
  so a terminal may ring for an instant. It's still sent that offer's outcome, and then the
  connection ends, with no reply to any request that it had sent ahead.
- A waiting terminal that closes its sending side has disconnected.
- If a waiting terminal disconnects just before it takes an offer, the offer goes to the extension's
  next waiting terminal, or times out.
- A RESPOND that crosses its offer's timeout changes nothing. The terminal gets ENDED with the
  timeout, and may then get REFUSED with cause 11.
- While a terminal rings, anything but a RESPOND to that offer is refused.
- A frame has to arrive within 10 seconds of its first byte, or of its turn if it was sent ahead. A
  connection that hasn't registered is closed after 60 idle seconds, and a terminal may be silent
  for any time.
- At SIGTERM, pending offers end as timeouts within a second, and both sides are told.

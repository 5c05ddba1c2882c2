// Serves a terminal that has taken an offer, from its OFFER until its ENDED.
part of session

// `crossed` is a DIAL that was read just as the offer fell to this terminal.
fn serve_offer(
  edit connection: Connection,
  terminal: Terminal,
  offer: Offer,
  crossed: Setup?,
  times: Times,
) -> Peer fails EndReason {
  // The terminal is sent the offer once, and then its end once.
  claim before wire.send(_, sent) {
    match sent {
      :offer(offered) => offered == offer and not has_sent_offer()
      :ended(id, outcome) =>
        has_sent_offer() and not has_sent_end() and is_end_of_offer(id, outcome)
      :opening(_) | :released(_) => has_sent_end() and has_stayed()
      else => sent is :refused(_)
    }
  }

  claim if succeeds { has_sent_offer() and has_sent_end() }
  claim before turn_down(_, request) { request is not :dial(_) or has_sent_offer() }

  // The exchange is only given what the terminal has just said of that offer, and only once.
  claim Exchange.respond.calls.size <= 1
  claim before Exchange.respond(_, _, id, response) {
    id == offer.id and last wire.receive returned some(:respond(id, response))
  }

  // A terminal that stays is served as that call's terminal, and is dropped however this ends.
  claim before talk_as_terminal(_, talker, party, _) {
    party.side is :terminal
      and party.called == talker.extension
      and party.id == offer.id
      and Exchange.respond(party.called, talker.id, party.id, :stay) returned true
  }

  claim talk_as_terminal.calls.size <= 1
  claim if succeeds { not has_stayed() or talk_as_terminal returned _ }
  claim if succeeds or fails {
    Exchange.drop_side.calls.size == if has_stayed() { 1 } else { 0 }
  }

  claim if succeeds or fails {
    every Exchange.drop_side(extension, id, side) returned _ {
      side is :terminal and Exchange.respond(extension, _, id, :stay).calls.size == 1
    }
  }

  // The exchange is asked to open a door only for an OPEN that was just read, and once for each.
  claim before Exchange.open(_, _, id) {
    last wire.receive returned some(:open(id))
      and after Exchange.open returned _ { wire.receive called }
  }

  claim if succeeds and result is :present { not has_seen_hang_up() }

  wire.send(edit connection, :offer(offer))
  if crossed is some(setup) { turn_down(edit connection, :dial(setup)) }
  prove has_sent_offer() and not has_sent_end()
  response = wait_for_response(edit connection, terminal, offer, times.ring)
  if response is not some(:stay) {
    wire.send(edit connection, :ended(offer.id, response?.outcome else :timed_out))
    return :present
  }

  party = terminal.stay(offer.id)
  prove Exchange.respond(party.called, _, offer.id, :stay).calls.size == 1
  deadline = Clock.monotonic() + times.talk
  wire.send(edit connection, :ended(offer.id, :answered))
  prove has_sent_offer() and has_sent_end() and has_stayed()
  talk_as_terminal(edit connection, terminal, party, deadline)
}

spec fn has_sent_offer() -> Bool {
  any wire.send(_, sent) returned _ { sent is :offer(_) }
}

spec fn has_sent_end() -> Bool {
  any wire.send(_, sent) returned _ { sent is :ended(_, _) }
}

spec fn has_stayed() -> Bool { Exchange.respond(_, _, _, :stay) returned true }

// Whether `id` is the offer that was sent, and `outcome` is the response that the exchange
// accepted. It's a timeout only if the response came too late, or the offer was seen to be over.
spec fn is_end_of_offer(id: OfferId, outcome: Outcome) -> Bool {
  any wire.send(_, sent) returned _ {
    sent is :offer(offer)
      and offer.id == id
      and if Exchange.respond returned true {
        any Exchange.respond(_, _, _, response) returned true { outcome == response.outcome }
      } else {
        outcome == :timed_out and (Exchange.respond returned false or was_seen_over(offer))
      }
  }
}

spec fn was_seen_over(offer: Offer) -> Bool {
  any Exchange.stage(extension, id) returned stage {
    extension == offer.called and id == offer.id and stage is none | some(:ended(_))
  }
}

// Waits for the terminal's response to `offer`, and returns it. Returns none after a timeout.
fn wait_for_response(
  edit connection: Connection,
  terminal: Terminal,
  offer: Offer,
  ring_time: Duration,
) -> Response? fails EndReason {
  claim every wire.send(_, sent) returned _ { sent is :refused(_) }
  claim every Exchange.respond(_, _, id, response) returned is_accepted {
    succeeds and id == offer.id and result == if is_accepted { response } else { none }
  }

  // The caller's session keeps the time too, but one that dials may be stuck in sending refusals.
  deadline = Clock.monotonic() + ring_time
  while not exchange.has_ended(offer.called, offer.id) {
    invariant every wire.send(_, sent) returned _ { sent is :refused(_) }
    invariant Exchange.respond never called and not has_seen_hang_up()

    if is_time_up(deadline) {
      terminal.time_out(offer.id)
      continue
    }

    input = next_input(
      edit connection,
      exchange.news_of(offer.called, offer.id),
      deadline,
      () => exchange.has_ended(offer.called, offer.id),
    )
    match input {
      :request(:respond(id, response)) if id == offer.id => {
        is_accepted = terminal.respond(id, response)
        return if is_accepted { response } else { none }
      }
      :request(request) => turn_down(edit connection, request)
      :closed => fail EndReason.closed
      :nothing => {}
    }
  }

  none
}

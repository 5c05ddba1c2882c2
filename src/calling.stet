// Serves a caller, from its SETUP or its DIAL until its outcome. The two take the same steps, but
// only a caller that has sent DIAL is heard while it waits, and only that one goes on to talk.
part of session

fn serve_setup(edit connection: Connection, setup: Setup, times: Times) -> Peer fails EndReason {
  // A setup gets one reply, unless its connection fails.
  claim wire.send.calls.size <= 1
  claim if succeeds { wire.send.calls.size == 1 }
  claim Exchange.place.calls.size <= 1
  claim if succeeds or fails {
    exchange.place_setup.calls.size == 1 or Connection.flush failed _
  }

  claim before Exchange.place(placed) { placed == setup }
  claim before wire.send(_, sent) { is_reply_to(setup, sent) }
  claim before wire.send(_, sent) {
    every PendingOffer.finish(_) returned outcome { sent == :outcome(setup.reference, outcome) }
  }

  // If a caller is slow to read earlier replies, no offer is held up by that.
  claim before Exchange.place(_) { Connection.flush returned _ }

  // It ends its own offer and no other, even if its connection fails.
  claim if succeeds or fails {
    Exchange.collect.calls.size == (if Exchange.place returned _ { 1 } else { 0 })
      and after Exchange.place returned id { Exchange.collect(setup.called, id) called }
  }

  claim if succeeds and result is :present { not has_seen_hang_up() }

  connection.flush()
  pending = exchange.place_setup(setup) catch unplaced {
    wire.send(edit connection, unplaced_reply(setup, unplaced))
    return :present
  }

  peer = wait_after_setup(edit connection, pending, times.ring) catch reason {
    _ = pending.finish()  // The connection is gone, so there's nobody to tell.
    fail reason
  }

  outcome = pending.finish()
  wire.send(edit connection, :outcome(setup.reference, outcome))
  peer
}

fn serve_dial(edit connection: Connection, setup: Setup, times: Times) -> Peer fails EndReason {
  // A DIAL gets the reply that a setup would, once, unless its connection fails. It's sent nothing
  // else but refusals, and what follows an answer.
  claim Exchange.place.calls.size <= 1
  claim before Exchange.place(placed) { placed == setup and Connection.flush returned _ }
  claim before wire.send(_, sent) {
    match sent {
      :unlock(_) | :released(_) => has_sent_answer(setup)
      :refused(_) if Exchange.place returned _ => true
      else => is_reply_to(setup, sent) and not has_sent_outcome()
    }
  }

  claim if succeeds {
    after Exchange.place returned _ { has_sent_outcome() }
  }

  claim if succeeds and Exchange.place never returned _ { wire.send.calls.size == 1 }

  // After an answer, it's served as that call's caller, unless it has been cut off.
  claim before talk_as_caller(_, party, reference, _, _) {
    party.side is :caller
      and reference == setup.reference
      and party.called == setup.called
      and Exchange.place returned party.id
  }

  claim talk_as_caller.calls.size <= 1
  claim if succeeds {
    not has_sent_answer(setup) or talk_as_caller returned _ or wait_after_dial failed _
  }

  // It ends its own offer and no other, and drops its side, even if its connection fails.
  claim if succeeds or fails {
    Exchange.collect.calls.size == (if Exchange.place returned _ { 1 } else { 0 })
      and after Exchange.place returned id {
        Exchange.collect(setup.called, id) called
          and Exchange.drop_side(setup.called, id, :caller) called
      }
  }

  claim if succeeds and result is :present { not has_seen_hang_up() }

  connection.flush()
  (pending, party) = exchange.place_dial(setup) catch unplaced {
    wire.send(edit connection, unplaced_reply(setup, unplaced))
    return :present
  }

  input = wait_after_dial(edit connection, pending, times.ring) catch _ {
    // A caller that's cut off for a bad frame may still be listening for its outcome.
    outcome = pending.finish()
    _ = party.release()
    wire.send(edit connection, :outcome(setup.reference, outcome))
    return :hung_up
  }

  outcome = pending.finish()
  deadline = Clock.monotonic() + times.talk
  wire.send(edit connection, :outcome(setup.reference, outcome))
  if outcome is :answered {
    return talk_as_caller(edit connection, party, setup.reference, deadline, input)
  }

  // A RELEASE that crossed the terminal's response had no call to end.
  if input is :request(request) and outcome is not :timed_out {
    turn_down(edit connection, request)
  }

  if input is :closed { :hung_up } else { :present }
}

// Whether `reply` is what the exchange gave as the reason for making no offer, or as the outcome of
// the offer that it made.
spec fn is_reply_to(setup: Setup, reply: Message) -> Bool {
  if Exchange.place failed :not_registered {
    reply == :refused(Refusal { cause: :not_registered, culprit: 0x84 })
  } else if Exchange.place failed :busy {
    reply == :outcome(setup.reference, :busy)
  } else {
    reply is :outcome(reference, outcome)
      and reference == setup.reference
      and any Exchange.place returned id {
        Exchange.collect(setup.called, id) returned some(outcome)
      }
  }
}

spec fn has_sent_outcome() -> Bool {
  any wire.send(_, sent) returned _ { sent is :outcome(_, _) }
}

spec fn has_sent_answer(setup: Setup) -> Bool {
  wire.send(_, :outcome(setup.reference, :answered)) returned _
}

fn unplaced_reply(setup: Setup, unplaced: Unplaced) -> Message {
  match unplaced {
    :not_registered => :refused(Refusal { cause: :not_registered, culprit: message.called_tag })
    :busy => :outcome(setup.reference, :busy)
  }
}

// Waits until the offer ends, its time is up, the switch is stopping or the caller hangs up.
fn wait_after_setup(edit connection: Connection, pending: PendingOffer, ring_time: Duration) -> Peer
    fails EndReason {
  deadline = Clock.monotonic() + ring_time
  while not is_time_up(deadline) {
    event =
      connection.wait_for(pending.news(), time_to_next_check(deadline), () => pending.has_ended())
    match event {
      :condition_met => break
      :peer_closed => return :hung_up
      :timed_out => {}
    }
  }

  :present
}

// Waits until the offer ends, its time is up, the switch is stopping or the caller gives up. In
// that last case, it returns how the caller did so. Any other request is refused meanwhile.
fn wait_after_dial(edit connection: Connection, pending: PendingOffer, ring_time: Duration) -> Input
    fails EndReason {
  deadline = Clock.monotonic() + ring_time
  while not pending.has_ended() and not is_time_up(deadline) {
    input = next_input(edit connection, pending.news(), deadline, () => pending.has_ended())
    match input {
      :request(:release) | :closed => return input
      :request(request) => turn_down(edit connection, request)
      :nothing => {}
    }
  }

  :nothing
}

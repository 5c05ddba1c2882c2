// Serves a DIAL. Unlike a caller that has sent SETUP, this one is heard while its offer is pending.
part of session

fn serve_dial(edit connection: Connection, setup: Setup, times: Times) -> Peer fails EndReason {
  // A DIAL gets the reply that a setup would, once, unless its connection fails. It's sent nothing
  // else but refusals, and what follows an answer.
  claim Exchange.place.calls.size <= 1
  claim before Exchange.place(placed) { placed == setup and Connection.flush returned _ }
  claim before wire.send(_, sent) {
    match sent {
      :unlock(_) | :released(_) => has_sent_answer(setup)
      :refused(_) if Exchange.place returned _ => true
      else => is_reply_to(setup, sent) and not has_sent_outcome()
    }
  }

  claim if succeeds {
    after Exchange.place returned _ { has_sent_outcome() }
  }

  claim if succeeds and Exchange.place never returned _ { wire.send.calls.size == 1 }

  // After an answer, it's served as that call's caller, unless it has been cut off.
  claim before talk(_, party, _, _) {
    party.role == :caller(setup.reference)
      and party.called == setup.called
      and Exchange.place returned party.id
  }

  claim talk.calls.size <= 1
  claim if succeeds {
    not has_sent_answer(setup) or talk returned _ or dial failed _
  }

  // It ends its own offer and no other, and leaves the call, even if its connection fails.
  claim if succeeds or fails {
    Exchange.collect.calls.size == (if Exchange.place returned _ { 1 } else { 0 })
      and after Exchange.place returned id {
        Exchange.collect(setup.called, id) called
          and Exchange.drop_side(setup.called, id, :caller) called
      }
  }

  claim if succeeds and result is :present { not has_seen_hang_up() }

  connection.flush()
  (pending, party) = exchange.dial(setup) catch unplaced {
    wire.send(edit connection, unplaced_reply(setup, unplaced))
    return :present
  }

  input = dial(edit connection, setup.called, pending.id, times.ring) catch _ {
    // A caller that's cut off for a bad frame may still be listening for its outcome.
    outcome = pending.finish()
    _ = party.release()
    wire.send(edit connection, :outcome(setup.reference, outcome))
    return :hung_up
  }

  outcome = pending.finish()
  deadline = Clock.monotonic() + times.talk
  wire.send(edit connection, :outcome(setup.reference, outcome))
  if outcome is :answered { return talk(edit connection, party, deadline, input) }

  // A RELEASE that crossed the terminal's response had no call to end.
  if input is :request(request) and outcome is not :timed_out {
    turn_down(edit connection, request)
  }

  if input is :closed { :hung_up } else { :present }
}

spec fn has_sent_outcome() -> Bool {
  any wire.send(_, sent) returned _ { sent is :outcome(_, _) }
}

spec fn has_sent_answer(setup: Setup) -> Bool {
  wire.send(_, :outcome(setup.reference, :answered)) returned _
}

// Waits until the offer ends, its time is up, the switch is stopping or the caller gives up. In
// that last case, it returns how the caller did so.
fn dial(edit connection: Connection, called: Extension, id: OfferId, ring_time: Duration) -> Input
    fails EndReason {
  deadline = Clock.monotonic() + ring_time
  while not exchange.has_ended(called, id) and not is_time_up(deadline) {
    input = next_input(
      edit connection,
      exchange.news_of(called, id),
      deadline,
      () => exchange.has_ended(called, id),
    )
    match input {
      :request(:release) | :closed => return input
      :request(request) => turn_down(edit connection, request)
      :nothing => {}
    }
  }

  :nothing
}

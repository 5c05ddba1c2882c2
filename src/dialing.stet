// Serves a DIAL. Unlike a caller that has sent SETUP, this one is heard while its offer is pending.
part of session

fn serve_dial(edit connection: Connection, setup: Setup, times: Times) -> Peer fails EndReason {
  connection.flush()
  (pending, party) = exchange.dial(setup) catch unplaced {
    wire.send(edit connection, unplaced_reply(setup, unplaced))
    return :present
  }

  input = dial(edit connection, setup.called, pending.id, times.ring) catch _ {
    // A caller that's cut off for a bad frame may still be listening for its outcome.
    outcome = pending.finish()
    _ = party.release()
    wire.send(edit connection, :outcome(setup.reference, outcome))
    return :hung_up
  }

  outcome = pending.finish()
  deadline = Clock.monotonic() + times.talk
  wire.send(edit connection, :outcome(setup.reference, outcome))
  if outcome is :answered { return talk(edit connection, party, deadline, input) }

  // A RELEASE that crossed the terminal's response had no call to end.
  if input is :request(request) and outcome is not :timed_out {
    turn_down(edit connection, request)
  }

  if input is :closed { :hung_up } else { :present }
}

// Waits until the offer ends, its time is up, the switch is stopping or the caller gives up. In
// that last case, it returns how the caller did so.
fn dial(edit connection: Connection, called: Extension, id: OfferId, ring_time: Duration) -> Input
    fails EndReason {
  deadline = Clock.monotonic() + ring_time
  while not exchange.has_ended(called, id) and not is_time_up(deadline) {
    input = next_input(
      edit connection,
      exchange.news_of(called, id),
      deadline,
      () => exchange.has_ended(called, id),
    )
    match input {
      :request(:release) | :closed => return input
      :request(request) => turn_down(edit connection, request)
      :nothing => {}
    }
  }

  :nothing
}

// Listens to a terminal while it waits in line, so that it can dial. Anything else that it sends is
// left unread until a DIAL follows, since an old intercom expects the reply to that once it rings.
part of session

// SIGTERM doesn't interrupt a terminal's wait either, but no call depends on this one.
const waiting_check_interval = 1s

// The most unread input that's kept for a waiting terminal. The listener's own waits keep as much.
const max_read_ahead = 64 << 10

// Waits until the terminal dials, it's due to ring or the switch is stopping. In the first case,
// it returns what was dialed.
fn wait_in_line(edit connection: Connection, terminal: Terminal) -> Setup? fails EndReason {
  // It returns any DIAL that it reads, and sends nothing but refusals of other messages.
  claim every wire.receive returned request {
    if request is some(:dial(setup)) { succeeds and result == setup }
  }

  claim if succeeds and result is some(setup) { last wire.receive returned some(:dial(setup)) }
  claim before turn_down(_, request) { request is not :dial(_) }
  claim every wire.send(_, sent) returned _ { sent is :refused(_) }
  claim if succeeds { not has_seen_hang_up() }

  // It never goes back to waiting with a whole DIAL unread.
  claim before listen(_, _) { last wire.can_receive_dial returned false }

  while not terminal.is_due_to_ring() and not listener.is_draining() {
    invariant every wire.send(_, sent) returned _ { sent is :refused(_) }
    invariant not has_read_dial() and not has_seen_hang_up()

    if wire.can_receive_dial(connection) {
      if receive_dial(edit connection) is some(setup) { return setup }
    } else {
      connection.flush()
      listen(edit connection, terminal)
    }
  }

  none
}

spec fn has_read_dial() -> Bool {
  any wire.receive returned request { request is some(:dial(_)) }
}

// Refuses whatever comes before the next DIAL, and returns that DIAL unless it's malformed.
fn receive_dial(edit connection: Connection) -> Setup? fails EndReason {
  loop {
    invariant every wire.send(_, sent) returned _ { sent is :refused(_) }
    invariant not has_read_dial()

    is_dial = wire.is_dial_next(connection)
    match wire.receive(edit connection) {
      some(:dial(setup)) => return setup
      some(request) => turn_down(edit connection, request)
      none => if is_dial { return none }
    }
  }
}

// Waits until more input arrives, the terminal is due to ring or it's time to check for a shutdown.
fn listen(edit connection: Connection, terminal: Terminal) fails EndReason {
  (turn, interval) = (terminal.turn(), waiting_check_interval)
  if connection.buffered_size() == 0 or wire.is_dial_next(connection) {
    event = connection.wait_for_more_input_or(turn, interval, () => terminal.is_due_to_ring())
    if event is not :condition_met { return }
  } else if connection.buffered_size() < max_read_ahead {
    // Any read that waits would take what's left unread for a stalled frame, and time it.
    tasks.cancel_when(
      () => _ = Net.wait_for_any([connection.socket], []),
      () => _ = turn.wait_until(interval, () => terminal.is_due_to_ring()),
    )
  } else if connection.wait_for(turn, interval, () => terminal.is_due_to_ring()) is :peer_closed {
    fail EndReason.closed
  }

  // This buffers what has arrived. A terminal that has just gone leaves its offer to the next.
  if connection.wait_for(turn, 0s, () => false) is :peer_closed { fail EndReason.closed }
}

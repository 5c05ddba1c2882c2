// Listens to a terminal while it waits in line, so that it can dial. Anything else that it sends is
// left unread, since an old intercom expects the reply to that once it rings.
part of session

// SIGTERM doesn't interrupt a terminal's wait either, but no call depends on this one.
const waiting_check_interval = 1s

// Waits until the terminal dials, it's due to ring or the switch is stopping. In the first case,
// it returns what was dialed.
fn wait_in_line(edit connection: Connection, terminal: Terminal) -> Setup? fails EndReason {
  while not terminal.is_due_to_ring() and not listener.is_draining() {
    if wire.is_dial_next(connection) and wire.can_receive(connection) {
      if wire.receive(edit connection) is some(:dial(setup)) { return setup }
    } else {
      connection.flush()
      listen(edit connection, terminal)
    }
  }

  none
}

// Waits until more input arrives, the terminal is due to ring or it's time to check for a shutdown.
fn listen(edit connection: Connection, terminal: Terminal) fails EndReason {
  if connection.buffered_size() > 0 and not wire.is_dial_next(connection) {
    event =
      connection.wait_for(terminal.turn(), waiting_check_interval, () => terminal.is_due_to_ring())
    if event is :peer_closed { fail EndReason.closed }
    return
  }

  event = connection.wait_for_more_input_or(
    terminal.turn(),
    waiting_check_interval,
    () => terminal.is_due_to_ring(),
  )

  // If the terminal has just disconnected, this fails, and leaves the offer for the next in line.
  if event is :condition_met and Net.peek(connection.socket) is not :quiet {
    connection.fill_buffer()
  }
}

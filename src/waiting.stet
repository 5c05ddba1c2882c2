// Serves a terminal while it waits in line.
part of session

// SIGTERM doesn't interrupt a terminal's wait either, but no call depends on this one.
const waiting_check_interval = 1s

// Waits until the terminal is due to ring, or the switch is stopping.
fn wait_in_line(edit connection: Connection, terminal: Terminal) fails EndReason {
  while not terminal.is_due_to_ring() and not listener.is_draining() {
    event =
      connection.wait_for(terminal.turn(), waiting_check_interval, () => terminal.is_due_to_ring())
    if event is :peer_closed { fail EndReason.closed }
  }
}

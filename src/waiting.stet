// Listens to a terminal while it waits in line, so that it can dial. Anything else that it sends is
// left unread until a DIAL follows, since an old intercom expects the reply to that once it rings.
part of session

// SIGTERM doesn't interrupt a terminal's wait either, but no call depends on this one.
const waiting_check_interval = 1s

// The most unread input that's kept for a waiting terminal. The listener's own waits keep as much.
const max_read_ahead = 64 << 10

// Sends WAITING, and waits until the terminal dials, it's due to ring or the switch is stopping.
// Returns what was dialed, and the offer if that has been taken already.
fn wait_in_line(edit connection: Connection, terminal: Terminal) -> (Setup?, Offer?)
    fails EndReason {
  // It returns any DIAL that it reads, and sends only WAITING and refusals of other messages.
  claim every wire.receive returned request {
    if request is some(:dial(setup)) { succeeds and result.0 == setup }
  }

  claim if succeeds and result.0 is some(setup) { last wire.receive returned some(:dial(setup)) }
  claim before turn_down(_, request) { request is not :dial(_) }
  claim has_sent_only_replies()
  claim if succeeds { not has_seen_hang_up() and is_taken(result.1) }

  // It never goes back to waiting with a whole DIAL unread.
  claim before listen(_, _) { last wire.can_receive_dial returned false }

  var heard = reply_in_line(terminal, () => {
    wire.send(edit connection, :waiting)
    receive_dial(edit connection)
  })

  while heard is (none, none) and not terminal.is_due_to_ring() and not listener.is_draining() {
    invariant has_sent_only_replies() and not has_seen_hang_up() and is_taken(heard.1)
    invariant every wire.receive returned request {
      if request is some(:dial(setup)) { heard.0 == setup }
    }

    invariant match heard.0 {
      some(setup) => last wire.receive returned some(:dial(setup))
      none => after wire.send returned _ { Connection.flush returned _ }
    }

    if wire.can_receive_dial(connection) {
      heard = reply_in_line(terminal, () => receive_dial(edit connection))
    } else {
      listen(edit connection, terminal)
    }
  }

  heard
}

spec fn has_sent_only_replies() -> Bool {
  every wire.send(_, sent) returned _ { sent is :waiting | :refused(_) }
}

// Whether `offer` is the one offer that was taken, or is none and there was no such offer.
spec fn is_taken(offer: Offer?) -> Bool {
  (offer is none or Exchange.take_offer returned offer)
    and every Exchange.take_offer returned taken { taken is none or taken == offer }
}

// Runs `reply`, which is stuck for as long as the terminal doesn't read. A call that falls to it
// meanwhile is taken and returned, so that it leaves the line as a silent terminal would.
fn reply_in_line(terminal: Terminal, reply: fn() -> Setup? fails EndReason) -> (Setup?, Offer?)
    fails EndReason {
  claim if succeeds { is_taken(result.1) }

  tasks.all(
    () => {
      dialed = reply()
      tasks.cancel_siblings()
      dialed
    },
    () => take_offer_when_due(terminal),
  )
}

// Returns none if it's canceled first.
fn take_offer_when_due(terminal: Terminal) -> Offer? {
  claim Exchange.take_offer.calls.size <= 1 and is_taken(result)

  is_due = terminal.turn().wait_until(forever, () => terminal.is_due_to_ring())
  if is_due { terminal.take_offer() } else { none }
}

spec fn has_read_dial() -> Bool {
  any wire.receive returned request { request is some(:dial(_)) }
}

// Returns the first well-formed DIAL that has arrived, and refuses whatever comes before it. If
// there's none, it only refuses as far as the last malformed one.
fn receive_dial(edit connection: Connection) -> Setup? fails EndReason {
  claim every wire.receive returned request {
    if request is some(:dial(setup)) { succeeds and result == setup }
  }

  claim if succeeds and result is some(setup) { last wire.receive returned some(:dial(setup)) }
  claim every wire.send(_, sent) returned _ { sent is :refused(_) }

  while wire.can_receive_dial(connection) {
    invariant every wire.send(_, sent) returned _ { sent is :refused(_) }
    invariant not has_read_dial()

    loop {
      invariant every wire.send(_, sent) returned _ { sent is :refused(_) }
      invariant not has_read_dial()

      is_dial = wire.is_dial_next(connection)
      match wire.receive(edit connection) {
        some(:dial(setup)) => return setup
        some(request) => turn_down(edit connection, request)
        none => if is_dial { break }
      }
    }
  }

  connection.flush()
  none
}

// Waits until more input arrives, the terminal is due to ring or it's time to check for a shutdown.
fn listen(edit connection: Connection, terminal: Terminal) fails EndReason {
  (turn, interval) = (terminal.turn(), waiting_check_interval)
  if connection.buffered_size() == 0 or wire.is_dial_next(connection) {
    event = connection.wait_for_more_input_or(turn, interval, () => terminal.is_due_to_ring())
    if event is not :condition_met { return }
  } else if connection.buffered_size() < max_read_ahead {
    // Any read that waits would take what's left unread for a stalled frame, and time it.
    tasks.cancel_when(
      () => _ = Net.wait_for_any([connection.socket], []),
      () => _ = turn.wait_until(interval, () => terminal.is_due_to_ring()),
    )
  } else if connection.wait_for(turn, interval, () => terminal.is_due_to_ring()) is :peer_closed {
    fail EndReason.closed
  }

  // This buffers what has arrived. A terminal that has just gone leaves its offer to the next.
  if connection.wait_for(turn, 0s, () => false) is :peer_closed { fail EndReason.closed }
}

// Listens to a terminal while it waits in line, so that it can dial. Anything else that it sends is
// left unread until a DIAL follows or there's too much of it, since an old intercom expects the
// reply to that once it rings.
part of session

// SIGTERM doesn't interrupt a terminal's wait either, but no call depends on this one.
const waiting_check_interval = 1s

// Once this many bytes from a waiting terminal have no reply, the messages among them are refused.
const max_unanswered = 64 << 10

// What a waiting terminal has dialed, and its offer if that has been taken already.
data Heard { dialed: Setup? = none, offer: Offer? = none }

// Sends WAITING, and waits until the terminal dials, it's due to ring or the switch is stopping.
// Returns none if it closes first, with input that may still be unread.
fn wait_in_line(edit connection: Connection, terminal: Terminal) -> Heard? fails EndReason {
  // It returns any DIAL that it reads, and sends only WAITING and refusals of other messages.
  claim every wire.receive returned request {
    if request is some(:dial(setup)) { succeeds and result?.dialed == setup }
  }

  claim if succeeds and result?.dialed is some(setup) {
    last wire.receive returned some(:dial(setup))
  }

  claim before turn_down(_, request) { request is not :dial(_) }
  claim has_sent_only_replies()
  claim if succeeds { is_taken(result?.offer) }
  claim if succeeds {
    if result is none { listen returned :hung_up } else { not has_seen_hang_up() }
  }

  // It never goes back to waiting with a whole DIAL unread.
  claim before listen(_, _) { last is_owed_reply returned false }

  var heard = reply_in_line(terminal, () => {
    wire.send(edit connection, :waiting)
    receive_dial(edit connection)
  })

  while heard == Heard {} and not terminal.is_due_to_ring() and not listener.is_draining() {
    invariant has_sent_only_replies() and not has_seen_hang_up() and is_taken(heard.offer)
    invariant every wire.receive returned request {
      if request is some(:dial(setup)) { heard.dialed == setup }
    }

    invariant match heard.dialed {
      some(setup) => last wire.receive returned some(:dial(setup))
      none => after wire.send returned _ { Connection.flush returned _ }
    }

    if is_owed_reply(connection) {
      heard = reply_in_line(terminal, () => receive_dial(edit connection))
    } else if listen(edit connection, terminal) is :hung_up {
      return none
    }
  }

  heard
}

spec fn has_sent_only_replies() -> Bool {
  every wire.send(_, sent) returned _ { sent is :waiting | :refused(_) }
}

// Whether `offer` is the one offer that was taken, or is none and there was no such offer.
spec fn is_taken(offer: Offer?) -> Bool {
  (offer is none or Exchange.take_offer returned offer)
    and every Exchange.take_offer returned taken { taken is none or taken == offer }
}

// Runs `reply`, which is stuck for as long as the terminal doesn't read. A call that falls to it
// meanwhile is taken and returned, so that it leaves the line as a silent terminal would.
fn reply_in_line(terminal: Terminal, reply: fn() -> Setup? fails EndReason) -> Heard
    fails EndReason {
  claim if succeeds { is_taken(result.offer) }

  (dialed, offer) = tasks.all(
    () => {
      setup = reply()
      tasks.cancel_siblings()
      setup
    },
    () => take_offer_when_due(terminal),
  )
  Heard { dialed, offer }
}

// Returns none if it's canceled first.
fn take_offer_when_due(terminal: Terminal) -> Offer? {
  claim Exchange.take_offer.calls.size <= 1 and is_taken(result)

  is_due = terminal.turn().wait_until(forever, () => terminal.is_due_to_ring())
  if is_due { terminal.take_offer() } else { none }
}

spec fn has_read_dial() -> Bool {
  any wire.receive returned request { request is some(:dial(_)) }
}

fn is_owed_reply(connection: Connection) -> Bool { wire.frames_due(connection, max_unanswered) > 0 }

// Refuses each message that's due a reply, as far as the first well-formed DIAL, and returns that.
fn receive_dial(edit connection: Connection) -> Setup? fails EndReason {
  claim every wire.receive returned request {
    if request is some(:dial(setup)) { succeeds and result == setup }
  }

  claim if succeeds and result is some(setup) { last wire.receive returned some(:dial(setup)) }
  claim every wire.send(_, sent) returned _ { sent is :refused(_) }

  var due_count = 0
  loop {
    invariant every wire.send(_, sent) returned _ { sent is :refused(_) }
    invariant not has_read_dial()

    if due_count == 0 { due_count = wire.frames_due(connection, max_unanswered) }
    if due_count == 0 { break }
    due_count -= 1
    request = wire.receive(edit connection) else continue
    if request is :dial(setup) { return setup }
    turn_down(edit connection, request)
  }

  connection.flush()
  none
}

// Waits until more input arrives, the terminal is due to ring or it's time to check for a shutdown.
fn listen(edit connection: Connection, terminal: Terminal) -> Peer fails EndReason {
  (turn, interval) = (terminal.turn(), waiting_check_interval)
  if connection.buffered_size() == 0 or wire.is_dial_next(connection) {
    event = connection.wait_for_more_input_or(turn, interval, () => terminal.is_due_to_ring())
    if event is not :condition_met { return :present }
  } else {
    // Any read that waits would take what's left unread for a stalled frame, and time it.
    tasks.cancel_when(
      () => _ = Net.wait_for_any([connection.socket], []),
      () => _ = turn.wait_until(interval, () => terminal.is_due_to_ring()),
    )
  }

  // This buffers what has arrived. A terminal that has just gone leaves its offer to the next.
  if connection.wait_for(turn, 0s, () => false) is :peer_closed { :hung_up } else { :present }
}

// Serves the DIALs that a waiting terminal sent ahead of its close. Each has hung up already.
fn serve_last_dials(edit connection: Connection, times: Times) fails EndReason {
  loop {
    if receive_dial(edit connection) is some(setup) {
      if serve_dial(edit connection, setup, times) is :hung_up { return }
    } else {
      connection.fill_buffer()  // This fails at the close.
    }
  }
}

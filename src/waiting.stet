// Serves a terminal while it waits in line, where it may dial. backlog.stet says when anything else
// that it sends is read.
part of session

// SIGTERM doesn't interrupt a terminal's wait either, but no call depends on this one.
const waiting_check_interval = 1s

type WaitEnd =
  // It has taken an offer, which wins over a DIAL that crossed it.
  | called(Offer, crossed: Setup?)
  | dialed(Setup)
  | closed    // It has closed its sending side, and a DIAL may still be unread.
  | stopping  // The switch is shutting down.

spec fn WaitEnd.offer(self) -> Offer? {
  if self is :called(offer, _) { offer } else { none }
}

spec fn WaitEnd.dial(self) -> Setup? {
  match self {
    :called(_, crossed) => crossed
    :dialed(setup) => setup
    :closed | :stopping => none
  }
}

// Serves a WAIT, and then whatever ended it.
fn serve_wait(edit connection: Connection, terminal: Terminal, times: Times) -> Peer
    fails EndReason {
  // The terminal is rung once for the offer that it takes, and for no other.
  claim wait_in_line.calls.size == 1 and serve_offer.calls.size <= 1
  claim before serve_offer(_, _, offer, _, _) { Exchange.take_offer returned some(offer) }
  claim if succeeds {
    Exchange.take_offer never returned some(_) or serve_offer returned _
  }

  // No DIAL that ended a wait is dropped.
  claim if succeeds or fails {
    after wait_in_line returned :dialed(setup) { serve_dial(_, setup, _) called }
  }

  claim if succeeds { is_out_of_line() }
  claim if succeeds and result is :present { not has_seen_hang_up() }

  match wait_in_line(edit connection, terminal) {
    :called(offer, crossed) => serve_offer(edit connection, terminal, offer, crossed, times)
    :dialed(setup) => serve_dial(edit connection, setup, times)
    :closed => {
      serve_last_dials(edit connection, times)
      :hung_up
    }
    :stopping => :present
  }
}

// Puts the terminal in line and sends WAITING. It's out of the line again when this returns.
fn wait_in_line(edit connection: Connection, terminal: Terminal) -> WaitEnd fails EndReason {
  // It takes one offer at most, and returns it.
  claim before Exchange.take_offer(_, _) { Exchange.take_offer never returned some(_) }
  claim before Exchange.start_waiting(_, _) { Exchange.take_offer never called }
  claim if succeeds { is_taken(result.offer()) }

  // It returns any DIAL that it reads, and sends only WAITING and refusals of other messages.
  claim every wire.receive returned request {
    if request is some(:dial(setup)) { succeeds and result.dial() == setup }
  }

  claim if succeeds and result.dial() is some(setup) {
    last wire.receive returned some(:dial(setup))
  }

  claim before turn_down(_, request) { request is not :dial(_) }
  claim before wire.send(_, sent) {
    if sent is :waiting { Exchange.start_waiting called } else { sent is :refused(_) }
  }

  // It always leaves the line, but without an offer only if none was due to it or it has gone.
  claim if succeeds { is_out_of_line() }
  claim before Exchange.stop_waiting(_, _) {
    last Exchange.take_offer returned none or listen returned some(:closed)
  }

  claim if succeeds {
    if result is :closed { listen returned some(:closed) } else { not has_seen_hang_up() }
  }

  // The wait may last for hours, so it never goes on with a whole DIAL unread or a reply held back.
  claim before listen(_, _) { last is_owed_reply returned false }
  claim before listen(_, _) {
    after wire.send returned _ { Connection.flush returned _ }
  }

  // The session isn't marked idle here, or a shutdown would cut it off while it rings.
  terminal.start_waiting()
  early_end = reply_in_line(terminal, () => {
    wire.send(edit connection, :waiting)
    refuse_up_to_dial(edit connection)
  })

  end = early_end else wait_for_end(edit connection, terminal)
  if end is not :called(_, _) { terminal.stop_waiting() }
  end
}

fn wait_for_end(edit connection: Connection, terminal: Terminal) -> WaitEnd fails EndReason {
  loop {
    invariant is_taken(none) and not has_read_dial() and not has_seen_hang_up()
    invariant after wire.send returned _ { Connection.flush returned _ }

    if terminal.take_offer() is some(offer) { return :called(offer, none) }
    if listener.is_draining() { return :stopping }
    found = if is_owed_reply(connection) {
      reply_in_line(terminal, () => refuse_up_to_dial(edit connection))
    } else {
      listen(edit connection, terminal)
    }

    if found is some(end) { return end }
  }
}

// Whether `offer` is the one offer that was taken, or is none and there was no such offer.
spec fn is_taken(offer: Offer?) -> Bool {
  (offer is none or Exchange.take_offer returned offer)
    and every Exchange.take_offer returned taken { taken is none or taken == offer }
}

// Runs `reply`, which returns any DIAL that it reads, and is stuck for as long as the terminal
// doesn't read. A call that falls to the terminal meanwhile is taken, so that it leaves the line as
// a silent one would. Returns none if the wait goes on.
fn reply_in_line(terminal: Terminal, reply: fn() -> Setup? fails EndReason) -> WaitEnd?
    fails EndReason {
  claim if succeeds { is_taken(result?.offer()) }

  (dialed, taken) = tasks.all(
    () => {
      setup = reply()
      tasks.cancel_siblings()
      setup
    },
    () => take_offer_when_due(terminal),
  )
  if taken is some(offer) { return :called(offer, dialed) }
  setup = try dialed

  // An offer wins even over a DIAL that has been read, since its caller wasn't told busy.
  if terminal.take_offer() is some(offer) { :called(offer, setup) } else { :dialed(setup) }
}

// Returns none if it's canceled first.
fn take_offer_when_due(terminal: Terminal) -> Offer? {
  claim Exchange.take_offer.calls.size <= 1 and is_taken(result)

  is_due = terminal.turn().wait_until(forever, () => terminal.is_due_to_ring())
  if is_due { terminal.take_offer() } else { none }
}

spec fn has_read_dial() -> Bool {
  any wire.receive returned request { request is some(:dial(_)) }
}

fn is_owed_reply(connection: Connection) -> Bool { backlog.of(connection.buffered()) is not :held }

// Refuses each message that's due a reply, as far as the first well-formed DIAL, and returns that.
fn refuse_up_to_dial(edit connection: Connection) -> Setup? fails EndReason {
  claim every wire.receive returned request {
    if request is some(:dial(setup)) { succeeds and result == setup }
  }

  claim if succeeds and result is some(setup) { last wire.receive returned some(:dial(setup)) }
  claim every wire.send(_, sent) returned _ { sent is :refused(_) }

  loop {
    invariant every wire.send(_, sent) returned _ { sent is :refused(_) }
    invariant not has_read_dial()

    // They're all due at once, though a full backlog is back under its limit after a few.
    due_count = match backlog.of(connection.buffered()) {
      :held => break
      :dial_behind(frame_count) => frame_count + 1
      :full(frame_count) => frame_count
      :oversized => 1
    }

    for _ in 0..due_count {
      invariant every wire.send(_, sent) returned _ { sent is :refused(_) }
      invariant not has_read_dial()

      request = wire.receive(edit connection) else continue
      if request is :dial(setup) { return setup }
      turn_down(edit connection, request)
    }
  }

  connection.flush()
  none
}

// Waits until more input arrives, the terminal is due to ring or it's time to check for a shutdown.
// Returns none unless the terminal has closed.
fn listen(edit connection: Connection, terminal: Terminal) -> WaitEnd? fails EndReason {
  if backlog.is_first_frame_held(connection.buffered()) {
    listen_untimed(edit connection, terminal)
  } else {
    listen_timed(edit connection, terminal)
  }
}

// Waits in a read, which cuts off a DIAL that stalls. It fails at a close, as nothing whole is
// left.
fn listen_timed(edit connection: Connection, terminal: Terminal) -> WaitEnd? fails EndReason {
  (turn, interval) = (terminal.turn(), waiting_check_interval)
  event = connection.wait_for_more_input_or(turn, interval, () => terminal.is_due_to_ring())

  // A terminal that has just gone leaves its offer to the next.
  if event is :condition_met { catch_up(edit connection, turn) } else { none }
}

// Waits on the socket itself, since a read would take a held frame for a stalled one, and time it.
fn listen_untimed(edit connection: Connection, terminal: Terminal) -> WaitEnd? fails EndReason {
  turn = terminal.turn()
  tasks.cancel_when(
    () => _ = Net.wait_for_any([connection.socket], []),
    () => _ = turn.wait_until(waiting_check_interval, () => terminal.is_due_to_ring()),
  )
  catch_up(edit connection, turn)
}

// Buffers what has arrived, without waiting. Returns none unless that includes a close.
fn catch_up(edit connection: Connection, turn: tasks.Notify) -> WaitEnd? fails EndReason {
  if connection.wait_for(turn, 0s, () => false) is :peer_closed { :closed } else { none }
}

// Serves the DIALs that a waiting terminal sent ahead of its close. Each has hung up already.
fn serve_last_dials(edit connection: Connection, times: Times) fails EndReason {
  while read_up_to_dial(edit connection) is some(setup) {
    if serve_dial(edit connection, setup, times) is :hung_up { return }
  }
}

// Returns the next DIAL from a terminal that has closed, or none at the end of its input.
fn read_up_to_dial(edit connection: Connection) -> Setup? fails EndReason {
  loop {
    if refuse_up_to_dial(edit connection) is some(setup) { return setup }
    connection.fill_buffer() catch :closed { return none }
  }
}

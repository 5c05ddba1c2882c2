// Serves each side of an answered call, if that side asked to stay, until it's sent RELEASED.
part of session

// `first` is what the caller had sent, and hasn't yet been served, when the call was answered.
fn talk_as_caller(
  edit connection: Connection,
  party: Party,
  reference: u16,
  deadline: MonotonicTime,
  first: Input,
) -> Peer fails EndReason {
  // It's sent as many UNLOCKs as the exchange has counted, and then the releaser that the exchange
  // gives, once.
  claim before wire.send(_, sent) {
    match sent {
      :unlock(its_reference) => its_reference == reference
        and not has_sent_released()
        and last Exchange.status returned status
        and unlocks_sent(reference) < status.open_count
      :released(releaser) => not has_sent_released()
        and last Exchange.status returned status
        and status.releaser == releaser
        and unlocks_sent(reference) >= status.open_count
      else => sent is :refused(_)
    }
  }

  claim if succeeds { has_sent_released() }
  claim if succeeds and result is :present { first is not :closed and not has_seen_hang_up() }
  claim before Exchange.status(called, id, side) {
    is_own(party, called, id) and side == party.side
  }

  claim before Exchange.release(called, id, releaser) { may_release(party, called, id, releaser) }
  claim never uses Exchange.open

  var input = first, unlock_count = 0, peer = Peer.present
  loop {
    invariant not has_sent_released() and unlocks_sent(reference) == unlock_count
    invariant peer is :hung_up
      or input is :closed
      or (first is not :closed and not has_seen_hang_up())

    if input is :closed { peer = :hung_up }
    crossed = heed(edit connection, party, input)
    status = keep_time(party, deadline)
    if status.releaser is some(releaser) {
      for sent_count in unlock_count..status.open_count {
        invariant not has_sent_released() and unlocks_sent(reference) == sent_count

        wire.send(edit connection, :unlock(reference))
      }

      send_released(edit connection, releaser, crossed)
      return peer
    }

    // It's heard after each UNLOCK, or a flood of OPENs would keep its RELEASE unread.
    if unlock_count < status.open_count {
      wire.send(edit connection, :unlock(reference))
      unlock_count += 1
    }

    input = if unlock_count < status.open_count {
      input_so_far(edit connection, party)
    } else {
      input_or_change(edit connection, party, status, deadline)
    }
  }
}

fn talk_as_terminal(
  edit connection: Connection,
  terminal: Terminal,
  party: Party,
  deadline: MonotonicTime,
) -> Peer fails EndReason {
  // It's sent the releaser that the exchange gives, once, and no OPENING after that.
  claim before wire.send(_, sent) {
    match sent {
      :opening(_) => not has_sent_released()
      :released(releaser) => not has_sent_released()
        and last Exchange.status returned status
        and status.releaser == releaser
      else => sent is :refused(_)
    }
  }

  claim if succeeds { has_sent_released() }
  claim if succeeds and result is :present { not has_seen_hang_up() }
  claim before Exchange.status(called, id, side) {
    is_own(party, called, id) and side == party.side
  }

  claim before Exchange.release(called, id, releaser) { may_release(party, called, id, releaser) }

  // Each opening is for an OPEN that was just read here.
  claim before Exchange.open(_, _, id) { is_new_request(:open(id)) }

  var input = Input.nothing, peer = Peer.present
  loop {
    invariant not has_sent_released()
    invariant if input is :request(request) { is_new_request(request) }
    invariant peer is :hung_up or input is :closed or not has_seen_hang_up()

    if input is :closed { peer = :hung_up }
    crossed = heed_terminal(edit connection, terminal, party, input)
    status = keep_time(party, deadline)
    if status.releaser is some(releaser) {
      send_released(edit connection, releaser, crossed)
      return peer
    }

    input = input_or_change(edit connection, party, status, deadline)
  }
}

spec fn is_own(party: Party, called: Str, id: OfferId) -> Bool {
  called == party.called and id == party.id
}

// A side releases only its own call, in its own name or the switch's.
spec fn may_release(party: Party, called: Str, id: OfferId, releaser: Releaser) -> Bool {
  is_own(party, called, id) and (releaser == party.side.releaser or last is_time_up returned true)
}

// Whether `request` is the last that was read, and no door has been opened since.
spec fn is_new_request(request: Message) -> Bool {
  last wire.receive returned some(request)
    and after Exchange.open returned _ { wire.receive called }
}

spec fn unlocks_sent(reference: u16) -> Int { wire.send(_, :unlock(reference)).calls.size }

spec fn has_sent_released() -> Bool {
  any wire.send(_, sent) returned _ { sent is :released(_) }
}

// Acts on `input` as either side would, which opens no door. If it's an OPEN or a RELEASE that
// crossed the call's end, this returns it, to be refused once the peer has been told of that end.
fn heed(edit connection: Connection, party: Party, input: Input) -> Message? fails EndReason {
  claim wire.send.calls.size <= 1
  claim before wire.send(_, sent) { sent is :refused(_) }

  // A side releases the call exactly when it asks to, or closes its sending side.
  claim if succeeds {
    (Exchange.release called) == (input is :request(:release) | :closed)
  }

  match input {
    :request(:release) => if not party.release() { return :release }
    :request(:open(id)) if party.status().releaser is not none => return :open(id)
    :request(request) => turn_down(edit connection, request)
    :closed => _ = party.release()
    :nothing => {}
  }

  none
}

// Does as `heed` does, except that an OPEN for this call is passed on.
fn heed_terminal(
  edit connection: Connection,
  terminal: Terminal,
  party: Party,
  input: Input,
) -> Message? fails EndReason {
  // One OPENING is sent for each opening that the exchange accepts, and none otherwise.
  claim Exchange.open.calls.size <= 1 and wire.send.calls.size <= 1
  claim before wire.send(_, sent) {
    if Exchange.open returned :opened { sent == :opening(party.id) } else { sent is :refused(_) }
  }

  claim if succeeds {
    after Exchange.open returned :opened { wire.send returned _ }
  }

  // It opens only this call's door, as this terminal, and an OPEN for that is always passed on.
  claim before Exchange.open(called, opener, id) {
    called == terminal.extension and opener == terminal.id and id == party.id
  }

  claim if succeeds {
    (Exchange.open called) == (input == :request(:open(party.id)))
  }

  claim if succeeds {
    (Exchange.release called) == (input is :request(:release) | :closed)
  }

  open = Message.open(party.id)
  if input != :request(open) { return heed(edit connection, party, input) }
  match terminal.open(party.id) {
    :opened => wire.send(edit connection, :opening(party.id))
    :over_limit => wire.refuse(edit connection, :out_of_turn, open.kind().code)
    :not_connected => return open
  }

  none
}

// Releases the call if its time is up, and returns its status. Each side does this, since the other
// may be stuck in sending.
fn keep_time(party: Party, deadline: MonotonicTime) -> Status {
  if is_time_up(deadline) { party.cut_off() }
  party.status()
}

fn send_released(edit connection: Connection, releaser: Releaser, crossed: Message?)
    fails EndReason {
  wire.send(edit connection, :released(releaser))
  if crossed is some(request) { turn_down(edit connection, request) }
}

// Waits for input, or for the call's status to be other than `seen`.
fn input_or_change(
  edit connection: Connection,
  party: Party,
  seen: Status,
  deadline: MonotonicTime,
) -> Input fails EndReason {
  next_input(edit connection, party.news(), deadline, () => party.status() != seen)
}

// Looks for input without waiting for any.
fn input_so_far(edit connection: Connection, party: Party) -> Input fails EndReason {
  next_input(edit connection, party.news(), Clock.monotonic(), () => false)
}

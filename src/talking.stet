// Serves either side of an answered call, if that side asked to stay, until it's sent RELEASED.
part of session

// `first` is what the peer had sent, and hasn't yet been served, when the call was answered.
fn talk(edit connection: Connection, party: Party, deadline: MonotonicTime, first: Input) -> Peer
    fails EndReason {
  // A caller is sent as many UNLOCKs as the exchange has counted, and then either side is sent the
  // releaser that the exchange gives, once.
  claim before wire.send(_, sent) {
    match sent {
      :unlock(reference) => party.role == :caller(reference)
        and not has_sent_released()
        and last Exchange.status returned status
        and unlocks_sent(reference) < status.open_count
      :released(releaser) => not has_sent_released()
        and last Exchange.status returned status
        and status.releaser == releaser
        and if party.role is :caller(reference) { unlocks_sent(reference) >= status.open_count }
      :opening(_) => party.role is :terminal(_) and not has_sent_released()
      else => sent is :refused(_)
    }
  }

  claim if succeeds { has_sent_released() }
  claim if succeeds and result is :present { first is not :closed and not has_seen_hang_up() }

  // It asks about its own call, and releases only that, in its own name or the switch's.
  claim before Exchange.status(called, id, side) {
    called == party.called and id == party.id and side == party.role.side()
  }

  claim before Exchange.release(called, id, releaser) {
    called == party.called
      and id == party.id
      and (releaser == party.role.side().releaser or last is_time_up returned true)
  }

  // Each opening is for an OPEN that was just read here, if the peer had sent nothing beforehand.
  claim before Exchange.open(_, _, id) { first is not :nothing or is_new_request(:open(id)) }

  var input = first, unlock_count = 0, peer = Peer.present
  loop {
    invariant not has_sent_released()
    invariant if party.role is :caller(reference) { unlocks_sent(reference) == unlock_count }
    invariant if first is :nothing and input is :request(request) { is_new_request(request) }
    invariant peer is :hung_up
      or input is :closed
      or (first is not :closed and not has_seen_hang_up())

    if input is :closed { peer = :hung_up }
    crossed = heed(edit connection, party, input)

    // Each side keeps the time, since the other may be stuck in sending.
    if is_time_up(deadline) { party.cut_off() }
    status = party.status()
    while party.role is :caller(reference) and unlock_count < status.open_count {
      invariant if party.role is :caller(own) { unlocks_sent(own) == unlock_count }
      invariant not has_sent_released()

      wire.send(edit connection, :unlock(reference))
      unlock_count += 1
      if status.releaser is none { break }  // Or a flood of OPENs would keep its RELEASE unread.
    }

    if status.releaser is some(releaser) {
      wire.send(edit connection, :released(releaser))
      if crossed is some(request) { turn_down(edit connection, request) }
      return peer
    }

    is_behind = party.role is :caller(_) and unlock_count < status.open_count
    input = next_input(
      edit connection,
      party.news(),
      if is_behind { Clock.monotonic() } else { deadline },
      () => not is_behind and party.status() != status,
    )
  }
}

// Whether `request` is the last that was read, and no door has been opened since.
spec fn is_new_request(request: Message) -> Bool {
  last wire.receive returned some(request)
    and after Exchange.open returned _ { wire.receive called }
}

spec fn unlocks_sent(reference: u16) -> Int { wire.send(_, :unlock(reference)).calls.size }

spec fn has_sent_released() -> Bool {
  any wire.send(_, sent) returned _ { sent is :released(_) }
}

// Acts on `input`. If it's an OPEN or a RELEASE that crossed the call's end, this returns it, to be
// refused once the peer has been told of that end.
fn heed(edit connection: Connection, party: Party, input: Input) -> Message? fails EndReason {
  // One OPENING is sent for each opening that the exchange accepts, and none otherwise.
  claim Exchange.open.calls.size <= 1 and wire.send.calls.size <= 1
  claim before wire.send(_, sent) {
    if Exchange.open returned true {
      sent == :opening(party.id) and party.role is :terminal(_)
    } else {
      sent is :refused(_)
    }
  }

  claim if succeeds {
    after Exchange.open returned true { wire.send returned _ }
  }

  // Only this call's terminal can open its door, and its OPEN is always passed on.
  claim before Exchange.open(called, terminal, id) {
    called == party.called and id == party.id and party.role == :terminal(terminal)
  }

  claim if succeeds {
    (Exchange.open called) == (input == :request(:open(party.id)) and party.role is :terminal(_))
  }

  // A side releases the call exactly when it asks to, or closes its sending side.
  claim if succeeds {
    (Exchange.release called) == (input is :request(:release) | :closed)
  }

  match input {
    :request(:open(id)) if party.open(id) => wire.send(edit connection, :opening(id))
    :request(:release) if party.release() => {}
    :request(request) => {
      if request is :open(_) | :release and party.status().releaser is not none { return request }
      if request == :open(party.id) and party.role is :terminal(_) {  // It has no opening left.
        wire.refuse(edit connection, :out_of_turn, request.kind().code)
      } else {
        turn_down(edit connection, request)
      }
    }
    :closed => _ = party.release()
    :nothing => {}
  }

  none
}

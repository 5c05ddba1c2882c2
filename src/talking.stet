// Serves either side of an answered call, if that side asked to stay, until it's sent RELEASED.
part of session

// `first` is what the peer had sent, and hasn't yet been served, when the call was answered.
fn talk(
  edit connection: Connection,
  party: Party,
  deadline: MonotonicTime,
  take first: Input,
) -> Peer fails EndReason {
  var input = first, unlock_count = 0
  loop {
    crossed = heed(edit connection, party, input)

    // Each side keeps the time, since the other may be stuck in sending.
    if is_time_up(deadline) { party.cut_off() }
    status = party.status()
    while party.role is :caller(reference) and unlock_count < status.open_count {
      wire.send(edit connection, :unlock(reference))
      unlock_count += 1
      if status.releaser is none { break }  // Or a flood of OPENs would keep its RELEASE unread.
    }

    if status.releaser is some(releaser) {
      wire.send(edit connection, :released(releaser))
      if crossed is some(request) { turn_down(edit connection, request) }
      return if input is :closed { :hung_up } else { :present }
    }

    is_behind = party.role is :caller(_) and unlock_count < status.open_count
    input = next_input(
      edit connection,
      party.news(),
      if is_behind { Clock.monotonic() } else { deadline },
      () => not is_behind and party.status() != status,
    )
  }
}

// Acts on `input`. If it's an OPEN or a RELEASE that crossed the call's end, this returns it, to be
// refused once the peer has been told of that end.
fn heed(edit connection: Connection, party: Party, input: Input) -> Message? fails EndReason {
  match input {
    :request(:open(id)) if party.open(id) => wire.send(edit connection, :opening(id))
    :request(:release) if party.release() => {}
    :request(request) => {
      if request is :open(_) | :release and party.status().releaser is not none { return request }
      turn_down(edit connection, request)
    }
    :closed => _ = party.release()
    :nothing => {}
  }

  none
}

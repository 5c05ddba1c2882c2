// Follows one call through any sequence of the exchange's operations, by any sessions, to prove
// the rules that span two sessions. The switch never runs this. The claims in session.stet and its
// parts say that a caller and a terminal are told what is noted here.
part of exchange

// `is_due_to_ring` is left out, since it changes nothing.
pub type Operation =
  | register(Extension)
  | start_waiting(Extension, TerminalId)
  | stop_waiting(Extension, TerminalId)
  | take_offer(Extension, TerminalId)
  | respond(Extension, TerminalId, OfferId, Response)
  | time_out(Extension, TerminalId, OfferId)
  | leave(Extension, TerminalId)
  | place(Setup, PlacedBy)
  | stage(Extension, OfferId)
  | collect(Extension, OfferId)
  | status(Extension, OfferId, Side)
  | open(Extension, TerminalId, OfferId)
  | release(Extension, OfferId, Releaser)
  | drop_side(Extension, OfferId, Side)

// A side that asked to stay. It's present from its DIAL or its accepted response until it's
// dropped.
data FollowedSide { is_present: Bool = false, released_by: Releaser? = none }

pub type FollowedCall {
  lines: Lines,
  called: Extension,
  id: OfferId,
  rang_at: List<TerminalId> = [],
  has_answered: Bool = false,  // whether the terminal that it rang at has answered it
  has_left: Bool = false,      // whether that terminal has gone
  terminal_told: Outcome? = none,
  caller_told: List<Outcome> = [],
  stayed_at: TerminalId? = none,  // the terminal whose response 4 was accepted
  caller: FollowedSide,
  terminal: FollowedSide = FollowedSide {},
  opening_count: Int = 0,  // the OPENINGs for this call, whichever terminal asked
  unlock_count: Int = 0,
}
  // A call rings once at most, and has one outcome at most.
  claim @rang_at.size <= 1 and @caller_told.size <= 1
  // The caller hears "answered" only if the terminal answered, and the two never disagree.
  claim if @caller_told.has(:answered) { @has_answered }
  claim if @terminal_told is some(outcome) {
    every told in @caller_told { told == outcome }
  }

  // The door gets one UNLOCK for each OPENING, after "answered" and before RELEASED.
  claim @unlock_count <= @opening_count
  claim if @unlock_count > 0 { @caller_told == [:answered] }
  claim if @caller.released_by is not none { @unlock_count == @opening_count }
  // However often it's asked, the door is unlocked 1,000 times at most.
  claim @unlock_count <= 1000 and @opening_count <= 1000
  // Both sides are told the same releaser.
  claim if @caller.released_by is some(first) and @terminal.released_by is some(second) {
    first == second
  }

  // Why: what each side has been told is fixed by the offer's stage, and a removed offer stays
  // away.
  claim @id < @lines.next_id(@called)
  claim match @lines.stage(@called, @id) {
    some(:queued) => @rang_at == [] and @caller_told == [] and @terminal_told is none
    some(:ringing(terminal)) =>
      @rang_at == [terminal] and @caller_told == [] and @terminal_told is none
    some(:ended(outcome)) => @caller_told == []
      and (@terminal_told == outcome
        or (@terminal_told is none and (@has_left or @rang_at == [] or outcome == :timed_out)))
      and (outcome != :answered or @has_answered)
    none => @caller_told.size == 1
      and (@terminal_told is not none
        or @has_left
        or @rang_at == []
        or @caller_told[0] == :timed_out)
  }

  // And what each has been told since the answer is fixed by the talk, which outlasts them both.
  claim 0 <= @unlock_count
  claim if @stayed_at is some(stayer) {
    @rang_at == [stayer] and @lines.stage(@called, @id) is none | some(:ended(_))
  } else {
    @opening_count == 0
      and @terminal == FollowedSide {}
      and @caller.released_by is none | some(:terminal)
  }

  claim if @caller.released_by is not none { @caller_told == [:answered] }
  claim match @lines.talks.get((@called, @id)) {
    some(found) => found.terminal == @stayed_at
      and found.open_count == @opening_count
      and found.has_caller == @caller.is_present
      and found.has_terminal == @terminal.is_present
      and (@terminal.released_by is none or @terminal.released_by == found.releaser)
      and (@stayed_at is none
        or @caller.released_by is none
        or @caller.released_by == found.releaser)
    none => not @caller.is_present
      and (not @terminal.is_present
        or (@caller.released_by is none and @terminal.released_by is none | some(:caller)))
  }

// Places a call in an exchange that may be in any state.
pub fn FollowedCall.new(take earlier: Lines, setup: Setup, placed_by: PlacedBy) -> FollowedCall
    fails Unplaced {
  var lines = earlier
  id = lines.place(setup, placed_by)
  caller = FollowedSide { is_present: placed_by is :dial }
  FollowedCall { lines, called: setup.called, id, caller }
}

pub fn FollowedCall.apply(edit self, operation: Operation) {
  // Once the caller has collected, it has its outcome.
  claim if operation == :collect(@called, @id) { @caller_told.size == 1 }

  // What a side has been told is never taken back.
  claim @unlock_count >= old @unlock_count
  claim old @caller.released_by is none or @caller.released_by == old @caller.released_by
  claim old @terminal.released_by is none or @terminal.released_by == old @terminal.released_by

  // Only the terminal that answered and stayed opens the door, and only during the call.
  claim if @opening_count != old @opening_count {
    old @stayed_at is some(stayer)
      and operation == :open(@called, stayer, @id)
      and old @caller.released_by is none
      and old @terminal.released_by is none
  }

  match operation {
    :register(extension) => _ = @lines.register(extension)
    :start_waiting(extension, terminal) => @lines.start_waiting(extension, terminal)
    :stop_waiting(extension, terminal) => @lines.stop_waiting(extension, terminal)
    :take_offer(extension, terminal) => {
      offer = @lines.take_offer(extension, terminal) else return
      if offer.called == @called and offer.id == @id { @rang_at.push(terminal) }
    }
    :respond(extension, terminal, id, response) => {
      is_accepted = @lines.respond(extension, terminal, id, response)
      if extension != @called or id != @id or not @rang_at.has(terminal) { return }
      if is_accepted and response is :stay {
        @stayed_at = terminal
        @terminal.is_present = true
      }

      if response is :answer | :stay { @has_answered = true }
      if @terminal_told is none and (is_accepted or not @has_left) {
        @terminal_told = if is_accepted { response.outcome } else { :timed_out }
      }
    }
    :time_out(extension, terminal, id) => @lines.time_out(extension, terminal, id)
    :leave(extension, terminal) => {
      @lines.leave(extension, terminal)
      if extension == @called and @rang_at.has(terminal) { @has_left = true }
    }
    :place(setup, placed_by) => _ = @lines.place(setup, placed_by) catch _ {}
    :stage(extension, id) => {
      is_ringing = not @rang_at.is_empty() and @terminal_told is none and not @has_left
      is_over = @lines.stage(extension, id) is none | some(:ended(_))
      if extension == @called and id == @id and is_ringing and is_over {
        @terminal_told = :timed_out
      }
    }
    :collect(extension, id) => {
      outcome = @lines.collect(extension, id) else return
      if extension == @called and id == @id { @caller_told.push(outcome) }
    }
    :status(extension, id, side) => {
      if extension != @called or id != @id { return }
      status = @lines.status(extension, id, side)
      if side is :terminal and @terminal.is_present { @terminal.released_by = status.releaser }
      if side is :caller and @caller.is_present and @caller_told == [:answered] {
        @unlock_count = status.open_count
        @caller.released_by = status.releaser
      }
    }
    :open(extension, terminal, id) => {
      is_accepted = @lines.open(extension, terminal, id) is :opened
      if is_accepted and extension == @called and id == @id { @opening_count += 1 }
    }
    :release(extension, id, releaser) => _ = @lines.release(extension, id, releaser)
    :drop_side(extension, id, side) => {
      @lines.drop_side(extension, id, side)
      if extension != @called or id != @id { return }
      if side is :caller { @caller.is_present = false } else { @terminal.is_present = false }
    }
  }
}

// Follows one call through any sequence of the exchange's operations, by any sessions, to prove
// the rules that span two sessions. The switch never runs this. The claims in session.stet say
// that a caller and a terminal are told what is noted here.
part of exchange

// `answer_waiter` is left out, since it changes no offer.
pub type Operation =
  | register(Extension)
  | start_waiting(Extension, TerminalId)
  | take_offer(Extension, TerminalId)
  | respond(Extension, TerminalId, OfferId, Response)
  | time_out(Extension, TerminalId, OfferId)
  | leave(Extension, TerminalId)
  | place(Setup, Bool)
  | stage(Extension, OfferId)
  | collect(Extension, OfferId)

pub type FollowedCall {
  lines: Lines,
  called: Extension,
  id: OfferId,
  rang_at: List<TerminalId> = [],
  has_answered: Bool = false,  // whether the terminal that it rang at has answered it
  has_left: Bool = false,      // whether that terminal has gone
  terminal_told: Outcome? = none,
  caller_told: List<Outcome> = [],
}
  // A call rings once at most, and has one outcome at most.
  claim @rang_at.size <= 1 and @caller_told.size <= 1
  // The caller hears "answered" only if the terminal answered, and the two never disagree.
  claim if @caller_told.has(:answered) { @has_answered }
  claim if @terminal_told is some(outcome) {
    every told in @caller_told { told == outcome }
  }

  // Why: what each side has been told is fixed by the offer's stage, and a removed offer stays
  // away.
  claim @id < @lines.next_id(@called)
  claim match @lines.stage(@called, @id) {
    some(:queued) => @rang_at == [] and @caller_told == [] and @terminal_told is none
    some(:ringing(terminal)) =>
      @rang_at == [terminal] and @caller_told == [] and @terminal_told is none
    some(:ended(outcome)) => @caller_told == []
      and (@terminal_told == outcome
        or (@terminal_told is none and (@has_left or outcome == :timed_out)))
      and (outcome != :answered or @has_answered)
    none => @caller_told.size == 1
      and (@terminal_told is not none or @has_left or @caller_told[0] == :timed_out)
  }

// Places a call in an exchange that may be in any state.
pub fn FollowedCall.new(take earlier: Lines, setup: Setup, is_dialed: Bool) -> FollowedCall
    fails Unplaced {
  var lines = earlier
  id = lines.place(setup, is_dialed)
  FollowedCall { lines, called: setup.called, id }
}

pub fn FollowedCall.apply(edit self, operation: Operation) {
  // Once the caller has collected, it has its outcome.
  claim if operation == :collect(@called, @id) { @caller_told.size == 1 }

  match operation {
    :register(extension) => _ = @lines.register(extension)
    :start_waiting(extension, terminal) => @lines.start_waiting(extension, terminal)
    :take_offer(extension, terminal) => {
      offer = @lines.take_offer(extension, terminal) else return
      if offer.called == @called and offer.id == @id { @rang_at.push(terminal) }
    }
    :respond(extension, terminal, id, response) => {
      is_accepted = @lines.respond(extension, terminal, id, response)
      if extension != @called or id != @id or not @rang_at.has(terminal) { return }
      if response is :answer | :stay { @has_answered = true }
      if @terminal_told is none and (is_accepted or not @has_left) {
        @terminal_told = if is_accepted { response.outcome } else { :timed_out }
      }
    }
    :time_out(extension, terminal, id) => @lines.time_out(extension, terminal, id)
    :leave(extension, terminal) => {
      @lines.leave(extension, terminal)
      if extension == @called and @rang_at.has(terminal) { @has_left = true }
    }
    :place(setup, is_dialed) => _ = @lines.place(setup, is_dialed) catch _ {}
    :stage(extension, id) => {
      is_ringing = not @rang_at.is_empty() and @terminal_told is none and not @has_left
      is_over = @lines.stage(extension, id) is none | some(:ended(_))
      if extension == @called and id == @id and is_ringing and is_over {
        @terminal_told = :timed_out
      }
    }
    :collect(extension, id) => {
      outcome = @lines.collect(extension, id) else return
      if extension == @called and id == @id { @caller_told.push(outcome) }
    }
  }
}

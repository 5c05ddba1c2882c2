// The rules of one extension: which terminals it has, and how far each offer to it has come.
import ./call { Extension, OfferId, Outcome, Response }

pub type TerminalId = u64

// An offer only moves forward through these. It's kept until its caller collects the outcome.
pub type Stage = queued | ringing(TerminalId) | ended(Outcome)
pub data Progress { calling: Extension, stage: Stage }

pub type Line {
  pub readonly terminals: Set<TerminalId> = Set(),
  pub readonly waiting: List<TerminalId> = [],  // those that have asked for an offer, longest first
  pub readonly offers: Map<OfferId, Progress> = Map(),  // oldest first
  pub readonly next_id: u64,  // for terminals and offers alike
}
  claim every id, _ in @offers { id < @next_id }
  claim every terminal in @terminals { terminal < @next_id }
  // No terminal is in the line twice, or two callers would count on it.
  claim every terminal in @waiting { @waiting.count(each => each == terminal) == 1 }
  // No caller waits for nobody: there's a waiting terminal for each offer that has yet to ring.
  claim @offers.values().count(offer => offer.stage == :queued) <= @waiting.size
  // No offer goes back a stage or moves to another terminal, and no id is used again.
  claim every method {
    @next_id >= old @next_id and every id, offer in @offers {
      if (old @offers).get(id) is some(earlier) {
        offer.calling == earlier.calling and may_follow(earlier.stage, offer.stage)
      } else {
        id >= old @next_id and offer.stage is :queued
      }
    }
  }

  // A terminal that goes away is never left among those that wait, or a call would ring for nobody.
  claim every method {
    every terminal in old @terminals { @terminals.has(terminal) or not @waiting.has(terminal) }
  }

  claim every method except [register, leave] { identical(@terminals, old @terminals) }
  claim every method except [start_waiting, stop_waiting, take_offer, leave] {
    identical(@waiting, old @waiting)
  }

spec fn may_follow(earlier: Stage, later: Stage) -> Bool {
  later == earlier or match earlier {
    :queued => later is :ringing(_) | :ended(:rejected)
    :ringing(_) => later is :ended(_)
    :ended(_) => false
  }
}

spec fn lacks_only(later: Set<TerminalId>, earlier: Set<TerminalId>, gone: TerminalId) -> Bool {
  every each: TerminalId { later.has(each) == (earlier.has(each) and each != gone) }
}

// Whether `gone` has left the line, and all the others are still in it, in their order.
spec fn closes_up(later: [TerminalId], earlier: [TerminalId], gone: TerminalId) -> Bool {
  later == earlier.filter(each => each != gone)
    and every each: TerminalId { later.has(each) == (earlier.has(each) and each != gone) }
}

pub fn Line.new(first_id: u64) -> Line { Line { next_id: first_id } }

pub fn Line.is_unused(self) -> Bool { @terminals.is_empty() and @offers.is_empty() }

pub fn Line.stage(self, id: OfferId) -> Stage? { @offers.get(id)?.stage }

pub fn Line.queued_count(self) -> Size {
  // The claims that say when a line is busy rest on this count.
  claim result == @offers.values().count(offer => offer.stage == :queued)

  @offers.count((_, offer) => offer.stage is :queued)
}

// Returns the terminals at the front of the line, one for each queued offer.
pub fn Line.due_to_ring(self) -> [TerminalId] {
  claim result == @waiting[..min(@queued_count(), @waiting.size)]

  @waiting.first_items(@queued_count())
}

pub fn Line.register(edit self) -> TerminalId {
  claim identical(@offers, old @offers)
  claim result >= old @next_id
  claim every each: TerminalId {
    @terminals.has(each) == (each == result or (old @terminals).has(each))
  }

  terminal = @next_id
  @next_id += 1
  @terminals.add(terminal)
  terminal
}

pub fn Line.start_waiting(edit self, terminal: TerminalId) {
  claim identical(@offers, old @offers)
  claim every each: TerminalId {
    @waiting.has(each) == (each == terminal or (old @waiting).has(each))
  }

  claim (old @waiting).has(terminal) or @waiting == old @waiting + [terminal]

  @waiting.push_unique(terminal)
}

// Takes a terminal out of the line, though it stays registered. If that leaves an offer with no
// terminal to take it, this rejects it and returns its id.
pub fn Line.stop_waiting(edit self, terminal: TerminalId) -> OfferId? {
  claim (result is not none) == ((old self).queued_count() > @waiting.size)
  claim if result is some(id) {
    (old self).stage(id) == :queued and @stage(id) == :ended(:rejected)
  }

  claim every other: OfferId { result == other or @stage(other) == (old self).stage(other) }
  claim closes_up(@waiting, old @waiting, terminal)

  is_needed = @waiting.has(terminal) and @queued_count() == @waiting.size
  stranded = if is_needed { @oldest_at(:queued) } else { none }
  if stranded is some(id) { @offers[id].stage = :ended(:rejected) }
  @waiting.retain(other => other != terminal)
  prove @waiting.size == (old @waiting).size - (old @waiting).count(each => each == terminal)
  prove @waiting.size == (old @waiting).size - (if (old @waiting).has(terminal) { 1 } else { 0 })
  stranded
}

// Queues an offer. Returns none if the line is busy, which is when each waiting terminal already
// has an offer on its way.
pub fn Line.place(edit self, calling: Extension) -> OfferId? {
  claim (result is none) == ((old self).queued_count() >= (old @waiting).size)
  claim if result is some(id) {
    not (old @offers).has(id) and @offers.get(id) == Progress { calling, stage: :queued }
  }

  claim every other: OfferId { result == other or @stage(other) == (old self).stage(other) }

  if @waiting.size <= @queued_count() { return none }
  id = @next_id
  @next_id += 1
  @offers[id] = Progress { calling, stage: :queued }
  id
}

// Makes the oldest queued offer ring at `terminal`, unless those ahead of it will take them all.
pub fn Line.take_offer(edit self, terminal: TerminalId) -> OfferId? {
  claim if result is some(id) {
    (old self).stage(id) == :queued
      and @stage(id) == :ringing(terminal)
      and (old self).due_to_ring().has(terminal)
  } else {
    not (old self).due_to_ring().has(terminal)
  }

  claim every other: OfferId { result == other or @stage(other) == (old self).stage(other) }
  claim if result is none {
    identical(@waiting, old @waiting)
  } else {
    closes_up(@waiting, old @waiting, terminal)
  }

  if not @due_to_ring().has(terminal) { return none }
  id = try @oldest_at(:queued)
  @offers[id].stage = :ringing(terminal)
  @waiting.retain(other => other != terminal)
  prove @waiting.size == (old @waiting).size - (old @waiting).count(each => each == terminal)
  prove @offers.values().count(offer => offer.stage == :queued) == (old self).queued_count() - 1
  id
}

// Ends the offer as `terminal` says, and returns true, if it's still ringing there.
pub fn Line.respond(edit self, terminal: TerminalId, id: OfferId, response: Response) -> Bool {
  claim result == ((old self).stage(id) == :ringing(terminal))
  claim @stage(id) == if result { :ended(response.outcome) } else { (old self).stage(id) }
  claim every other: OfferId { other == id or @stage(other) == (old self).stage(other) }

  if @stage(id) != :ringing(terminal) { return false }
  @offers[id].stage = :ended(response.outcome)
  true
}

// Ends the offer as a timeout, if it's still ringing at `terminal`.
pub fn Line.time_out(edit self, terminal: TerminalId, id: OfferId) {
  claim @stage(id)
    == if (old self).stage(id) == :ringing(terminal) {
      :ended(:timed_out)
    } else {
      (old self).stage(id)
    }

  claim every other: OfferId { other == id or @stage(other) == (old self).stage(other) }

  if @stage(id) == :ringing(terminal) { @offers[id].stage = :ended(:timed_out) }
}

// Removes a terminal, whatever it's doing. Returns the offers that this rejects: one that rings
// there, or one that's left with no terminal to take it.
pub fn Line.leave(edit self, terminal: TerminalId) -> List<OfferId> {
  claim every id: OfferId {
    if result.has(id) {
      ((old self).stage(id) == :queued or (old self).stage(id) == :ringing(terminal))
        and @stage(id) == :ended(:rejected)
    } else {
      @stage(id) == (old self).stage(id)
    }
  }

  claim result.count(id => (old self).stage(id) == :queued)
    == if (old self).queued_count() > @waiting.size { 1 } else { 0 }
  claim result.count(id => (old self).stage(id) == :ringing(terminal)) == 1
    or every _, offer in old @offers { offer.stage != :ringing(terminal) }
  claim closes_up(@waiting, old @waiting, terminal)
  claim lacks_only(@terminals, old @terminals, terminal)

  var rejected = List<OfferId>()
  if @stop_waiting(terminal) is some(id) { rejected.push(id) }
  if @oldest_at(:ringing(terminal)) is some(id) {
    @offers[id].stage = :ended(:rejected)
    rejected.push(id)
  }

  @terminals.swap_remove(terminal)
  rejected
}

// Removes an offer and returns its outcome. One that no terminal has ended has timed out.
pub fn Line.collect(edit self, id: OfferId) -> Outcome? {
  claim match (old self).stage(id) {
    none => result is none
    some(:ended(outcome)) => result == outcome
    some(_) => result == :timed_out
  }

  claim not @offers.has(id)
  claim every other: OfferId { other == id or @stage(other) == (old self).stage(other) }

  stage = try @stage(id)
  @offers.retain((other, _) => other != id)
  match stage {
    :queued | :ringing(_) => :timed_out
    :ended(outcome) => outcome
  }
}

fn Line.oldest_at(self, stage: Stage) -> OfferId? {
  claim if result is some(id) {
    @stage(id) == stage
  } else {
    every _, offer in @offers { offer.stage != stage }
  }

  for id, offer in @offers {
    if offer.stage == stage { return id }
  }

  none
}

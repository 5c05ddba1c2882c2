// The state that all connections share: each extension's line, the terminals that wait on it, and
// the calls that were dialed. Sessions reach it through a `Terminal`, a `PendingOffer` or a
// `Party`, which clean up after themselves.
import tasks
import ./call { Extension, Offer, OfferId, Outcome, Releaser, Response, Setup }
import ./line { Line, Progress, Stage, TerminalId }
import ./talk { OpenResult, Side, Status, Talk }

part followed_call

const call_changed = tasks.Notify.new()
const turn_came = tasks.Notify.new()

pub shared port Exchange = Lines {
  register,
  start_waiting,
  stop_waiting,
  is_due_to_ring,
  take_offer,
  respond,
  time_out,
  leave,
  place,
  stage,
  collect,
  status,
  open,
  release,
  drop_side,
}

pub type Lines {
  lines: Map<Text, Line> = Map(),
  talks: Map<(Text, OfferId), Talk> = Map(),
  // A new line's ids start above those of every line that was removed, so none is used twice.
  first_free_id: u64 = 1,
}
  // A new call never meets an older one's talk.
  claim every (extension, id), _ in @talks { id < @next_id(extension) }
  // An offer is only made by `place`, and is kept until `collect`. So none moves to another line.
  claim every method except [place, collect] {
    every extension: Text, id: OfferId {
      @offer(extension, id)?.calling == (old self).offer(extension, id)?.calling
    }
  }

  claim every method except [place, stop_waiting, take_offer, respond, time_out, leave, collect] {
    has_same_offers(self, old self)
  }

  claim every method except [register, leave] {
    every extension: Text, terminal: TerminalId {
      @has_terminal(extension, terminal) == (old self).has_terminal(extension, terminal)
    }
  }

  // A terminal counts as waiting from when it asks until it stops, takes an offer or leaves.
  claim every method except [start_waiting] {
    every extension: Text, terminal: TerminalId {
      if @is_waiting(extension, terminal) { (old self).is_waiting(extension, terminal) }
    }
  }

  claim every method except [stop_waiting, take_offer, leave] {
    every extension: Text, terminal: TerminalId {
      if (old self).has_terminal(extension, terminal)
          and (old self).is_waiting(extension, terminal) {
        @is_waiting(extension, terminal)
      }
    }
  }

  claim every method except [place, respond, open, release, drop_side] {
    identical(@talks, old @talks)
  }

  // An extension's ids are never used again, even if its line is removed in between.
  claim every method {
    every extension: Text { @next_id(extension) >= (old self).next_id(extension) }
  }

spec fn Lines.offer(self, extension: Str, id: OfferId) -> Progress? {
  if @lines.get(extension) is some(found) { found.offers.get(id) } else { none }
}

spec fn Lines.has_terminal(self, extension: Str, terminal: TerminalId) -> Bool {
  @lines.get(extension) is some(found) and found.terminals.has(terminal)
}

spec fn Lines.is_waiting(self, extension: Str, terminal: TerminalId) -> Bool {
  @lines.get(extension) is some(found) and found.waiting.has(terminal)
}

spec fn Lines.next_id(self, extension: Str) -> Int {
  if @lines.get(extension) is some(found) { found.next_id } else { @first_free_id }
}

spec fn has_same_offers(later: Lines, earlier: Lines) -> Bool {
  every extension: Text, id: OfferId { later.offer(extension, id) == earlier.offer(extension, id) }
}

spec fn has_same_offers_but(later: Lines, earlier: Lines, extension: Str, id: OfferId) -> Bool {
  every other: Text, other_id: OfferId {
    (other == extension and other_id == id)
      or later.offer(other, other_id) == earlier.offer(other, other_id)
  }
}

spec fn has_same_waiting_but(
  later: Lines,
  earlier: Lines,
  extension: Str,
  terminal: TerminalId,
) -> Bool {
  every other: Text, other_terminal: TerminalId {
    (other == extension and other_terminal == terminal)
      or not earlier.has_terminal(other, other_terminal)
      or later.is_waiting(other, other_terminal) == earlier.is_waiting(other, other_terminal)
  }
}

spec fn has_same_lines_but(later: Lines, earlier: Lines, extension: Str) -> Bool {
  every other: Text {
    other == extension or identical(later.lines.get(other), earlier.lines.get(other))
  }
}

pub fn new() -> Lines { Lines {} }

// The message that placed a call. A caller that sends DIAL asks to stay in it.
pub type PlacedBy = setup | dial

// Why no offer was made.
pub type Unplaced = not_registered | busy

fn Lines.register(edit self, extension: Str) -> TerminalId {
  claim @has_terminal(extension, result) and result >= (old self).next_id(extension)
  claim has_same_lines_but(self, old self, extension)

  @lines.get_or_insert(extension, Line(@first_free_id)).register()
}

fn Lines.start_waiting(edit self, extension: Str, terminal: TerminalId) {
  claim if @lines.get(extension) is some(found) { found.waiting.has(terminal) }
  claim has_same_waiting_but(self, old self, extension, terminal)
  claim has_same_lines_but(self, old self, extension)

  if edit @lines.get(extension) is some(found) { found.start_waiting(terminal) }
}

fn Lines.stop_waiting(edit self, extension: Str, terminal: TerminalId) {
  claim not @is_waiting(extension, terminal)
  claim has_same_waiting_but(self, old self, extension, terminal)
  claim every id: OfferId {
    @stage(extension, id) == (old self).stage(extension, id)
      or ((old self).stage(extension, id) == :queued and @stage(extension, id) == :ended(:rejected))
  }

  claim has_same_lines_but(self, old self, extension)

  edit found = @lines.get(extension) else return
  if found.stop_waiting(terminal) is some(rejected) { news_of(extension, rejected).wake_all() }
  wake_last_due(extension, found)
}

fn Lines.is_due_to_ring(self, extension: Str, terminal: TerminalId) -> Bool {
  @lines.get(extension) is some(found) and found.due_to_ring().has(terminal)
}

fn Lines.take_offer(edit self, extension: Extension, terminal: TerminalId) -> Offer? {
  // Only a waiting terminal is given a call, which was placed to its extension and hasn't rung yet.
  claim if result is some(offer) {
    offer.called == extension
      and (old self).is_waiting(extension, terminal)
      and (old self).offer(extension, offer.id)
        == Progress { calling: offer.calling, stage: :queued }
      and @stage(extension, offer.id) == :ringing(terminal)
      and has_same_offers_but(self, old self, extension, offer.id)
  } else {
    has_same_offers(self, old self)
  }

  claim (result is not none) == (old self).is_due_to_ring(extension, terminal)

  claim @is_waiting(extension, terminal)
    == (result is none and (old self).is_waiting(extension, terminal))
  claim has_same_waiting_but(self, old self, extension, terminal)

  edit found = try @lines.get(extension)
  id = try found.take_offer(terminal)
  Offer { id, calling: found.offers[id].calling, called: extension }
}

fn Lines.respond(
  edit self,
  extension: Str,
  terminal: TerminalId,
  id: OfferId,
  response: Response,
) -> Bool {
  claim result == ((old self).stage(extension, id) == :ringing(terminal))
  claim @stage(extension, id)
    == if result { :ended(response.outcome) } else { (old self).stage(extension, id) }
  claim has_same_offers_but(self, old self, extension, id)

  edit found = @lines.get(extension) else return false
  news_of(extension, id).wake_all()
  if not found.respond(terminal, id, response) { return false }
  if response is :stay and edit @talks.get((extension, id)) is some(dialed) {
    dialed.connect(terminal)
  }

  true
}

fn Lines.time_out(edit self, extension: Str, terminal: TerminalId, id: OfferId) {
  claim if (old self).stage(extension, id) == :ringing(terminal) {
    @stage(extension, id) == :ended(:timed_out)
  } else {
    @stage(extension, id) == (old self).stage(extension, id)
  }

  claim has_same_offers_but(self, old self, extension, id)

  edit found = @lines.get(extension) else return
  news_of(extension, id).wake_all()
  found.time_out(terminal, id)
}

fn Lines.leave(edit self, extension: Str, terminal: TerminalId) {
  claim every each: TerminalId {
    @has_terminal(extension, each)
      == ((old self).has_terminal(extension, each) and each != terminal)
  }

  claim not @is_waiting(extension, terminal)
  claim has_same_waiting_but(self, old self, extension, terminal)
  claim every id: OfferId {
    @stage(extension, id) == (old self).stage(extension, id)
      or (((old self).stage(extension, id) == :ringing(terminal)
          or (old self).stage(extension, id) == :queued)
        and @stage(extension, id) == :ended(:rejected))
  }

  claim has_same_lines_but(self, old self, extension)

  edit found = @lines.get(extension) else return
  for rejected in found.leave(terminal) { news_of(extension, rejected).wake_all() }
  wake_last_due(extension, found)
  @remove_if_unused(extension)
}

fn Lines.place(edit self, setup: Setup, placed_by: PlacedBy) -> OfferId fails Unplaced {
  // A line that's only kept for an offer has no terminal, and isn't busy.
  claim if (old @lines).get(setup.called) is some(found) and not found.terminals.is_empty() {
    if found.queued_count() < found.waiting.size { succeeds } else { fails :busy }
  } else {
    fails :not_registered
  }

  // The one new offer is at the extension that was called.
  claim if succeeds {
    result >= (old self).next_id(setup.called)
      and @offer(setup.called, result) == Progress { calling: setup.calling, stage: :queued }
      and has_same_offers_but(self, old self, setup.called, result)
  } else {
    has_same_offers(self, old self)
  }

  edit found = @lines.get(setup.called) else fail Unplaced.not_registered
  if found.terminals.is_empty() { fail Unplaced.not_registered }
  id = found.place(setup.calling) else fail Unplaced.busy
  if placed_by is :dial { @talks[(setup.called, id)] = Talk() }
  wake_last_due(setup.called, found)
  id
}

fn Lines.stage(self, extension: Str, id: OfferId) -> Stage? {
  claim result == @offer(extension, id)?.stage

  @lines.get(extension)?.stage(id)
}

fn Lines.collect(edit self, extension: Str, id: OfferId) -> Outcome? {
  claim match (old self).stage(extension, id) {
    none => result is none
    some(:ended(outcome)) => result == outcome
    some(_) => result == :timed_out
  }

  claim @offer(extension, id) is none and has_same_offers_but(self, old self, extension, id)

  edit found = try @lines.get(extension)
  outcome = found.collect(id)
  news_of(extension, id).wake_all()
  @remove_if_unused(extension)
  outcome
}

// If only `side` asked to stay, the other side has released the call by answering or placing it.
fn Lines.status(self, extension: Str, id: OfferId, side: Side) -> Status {
  @talks.get((extension, id))?.status() else Status { open_count: 0, releaser: side.other }
}

fn Lines.open(edit self, extension: Str, terminal: TerminalId, id: OfferId) -> OpenResult {
  edit found = @talks.get((extension, id)) else return :not_connected
  news_of(extension, id).wake_all()
  found.open(terminal)
}

fn Lines.release(edit self, extension: Str, id: OfferId, releaser: Releaser) -> Bool {
  edit found = @talks.get((extension, id)) else return false
  news_of(extension, id).wake_all()
  found.release(releaser)
}

// `side` is done with the call, however that ended.
fn Lines.drop_side(edit self, extension: Str, id: OfferId, side: Side) {
  edit found = @talks.get((extension, id)) else return
  news_of(extension, id).wake_all()
  found.drop_side(side)
  if found.is_unused() { @talks.swap_remove((extension, id)) }
}

fn Lines.remove_if_unused(edit self, extension: Str) {
  if @lines.get(extension) is some(found) and found.is_unused() {
    @first_free_id = max(@first_free_id, found.next_id)
    @lines.swap_remove(extension)
  }
}

// Wakes an offer's caller and its terminal when it ends, or when its connected call changes.
pub fn news_of(extension: Str, id: OfferId) -> tasks.Notify {
  call_changed.derive_from_text("{extension}/{id}")
}

// Wakes a waiting terminal when it's due to ring.
fn turn_of(extension: Str, terminal: TerminalId) -> tasks.Notify {
  turn_came.derive_from_text("{extension}/{terminal}")
}

// A new offer, or a terminal that leaves the line, makes at most one more terminal due to ring.
fn wake_last_due(extension: Str, changed: Line) {
  if changed.due_to_ring().last() is some(terminal) { turn_of(extension, terminal).wake_all() }
}

pub fn has_ended(extension: Str, id: OfferId) -> Bool {
  match Exchange.stage(extension, id) {
    some(:queued) | some(:ringing(_)) => false
    some(:ended(_)) | none => true
  }
}

// A connection's registration. It lasts until it's dropped, however the connection ends.
pub unique type Terminal { pub readonly extension: Extension, pub readonly id: TerminalId }
  cleanup Exchange.leave(extension, id)

pub fn register(extension: Extension) -> Terminal {
  Terminal { extension, id: Exchange.register(extension) }
}

// From now until it takes an offer or stops waiting, callers can count on this terminal.
pub fn Terminal.start_waiting(self) { Exchange.start_waiting(@extension, @id) }

// An offer that this terminal was due to take goes to the next, or is rejected if none is free.
pub fn Terminal.stop_waiting(self) { Exchange.stop_waiting(@extension, @id) }

pub fn Terminal.turn(self) -> tasks.Notify { turn_of(@extension, @id) }

pub fn Terminal.is_due_to_ring(self) -> Bool { Exchange.is_due_to_ring(@extension, @id) }

// If this terminal is due to ring, this ends its wait and returns the offer that now rings here.
pub fn Terminal.take_offer(self) -> Offer? { Exchange.take_offer(@extension, @id) }

// Ends an offer that rang here. Returns false if the response comes too late.
pub fn Terminal.respond(self, id: OfferId, response: Response) -> Bool {
  Exchange.respond(@extension, @id, id, response)
}

// Returns this terminal's side of the offer that it has just answered with `stay`.
pub fn Terminal.stay(self, id: OfferId) -> Party {
  Party { called: @extension, id, side: :terminal }
}

pub fn Terminal.time_out(self, id: OfferId) { Exchange.time_out(@extension, @id, id) }

pub fn Terminal.open(self, id: OfferId) -> OpenResult { Exchange.open(@extension, @id, id) }

// An offer whose caller is owed an outcome. The only way to be rid of one is `finish`.
pub unique type PendingOffer { id: OfferId, called: Extension, backstop: Backstop } must finish

// Withdraws the offer if a panic or a limit ends its caller's session before `finish`.
unique type Backstop { called: Extension, id: OfferId } cleanup Exchange.collect(called, id)

pub fn place_setup(setup: Setup) -> PendingOffer fails Unplaced {
  pending_offer(setup.called, Exchange.place(setup, :setup))
}

// Also returns the caller's side of the call, which it keeps if that's answered.
pub fn place_dial(setup: Setup) -> (PendingOffer, Party) fails Unplaced {
  id = Exchange.place(setup, :dial)
  (pending_offer(setup.called, id), Party { called: setup.called, id, side: :caller })
}

fn pending_offer(called: Extension, id: OfferId) -> PendingOffer {
  PendingOffer { id, called, backstop: Backstop { called, id } }
}

pub fn PendingOffer.news(self) -> tasks.Notify { news_of(@called, @id) }

pub fn PendingOffer.has_ended(self) -> Bool { has_ended(@called, @id) }

// Ends the offer, as a timeout unless its terminal has ended it already.
pub fn PendingOffer.finish(take self) -> Outcome {
  PendingOffer { id, called, backstop } = take self
  outcome = Exchange.collect(called, id)
  backstop.cancel_cleanup()
  outcome else panic("only its caller removes an offer")
}

// A side that has asked to stay in a call. Dropping it releases the call, however its connection
// ends.
pub unique type Party {
  pub readonly called: Extension,
  pub readonly id: OfferId,
  pub readonly side: Side,
} cleanup Exchange.drop_side(called, id, side)

pub fn Party.news(self) -> tasks.Notify { news_of(@called, @id) }

// This only has a meaning once the call has been answered.
pub fn Party.status(self) -> Status { Exchange.status(@called, @id, @side) }

// Returns false if there's no connected call to end.
pub fn Party.release(self) -> Bool { Exchange.release(@called, @id, @side.releaser) }

// Releases the call on the switch's behalf, if it's still connected.
pub fn Party.cut_off(self) { _ = Exchange.release(@called, @id, :switch) }

// The state that all connections share: each extension's line, and the terminals that wait on it.
// Sessions reach it through a `Terminal` or a `PendingOffer`, which clean up after themselves.
import tasks
import server/listener { Connection }
import server/waiters
import ./call { Extension, Offer, OfferId, Outcome, Response, Setup }
import ./line { Line, Stage, TerminalId }

const offer_ended = tasks.Notify.new()

pub shared port Exchange = Lines {
  register,
  start_waiting,
  answer_waiter,
  take_offer,
  respond,
  leave,
  place,
  stage,
  collect,
}

pub type Lines {
  lines: Map<Text, Line> = Map(),
  queue: waiters.Waiters = waiters.Waiters.new(),
  // A new line's ids start above those of every line that was removed, so none is used twice.
  first_free_id: u64 = 1,
}

pub fn new() -> Lines { Lines {} }

// Why no offer was made.
pub type Unplaced = not_registered | busy

fn Lines.register(edit self, extension: Str) -> TerminalId {
  @lines.get_or_insert(extension, Line(@first_free_id)).register()
}

fn Lines.start_waiting(edit self, extension: Str, terminal: TerminalId) {
  if edit @lines.get(extension) is some(found) { found.start_waiting(terminal) }
}

fn Lines.answer_waiter(edit self, extension: Str, query: waiters.Query) -> waiters.Reply {
  queued: Size = @lines.get(extension)?.queued_count() else 0
  @queue.answer(query, _ => queued)
}

fn Lines.take_offer(edit self, extension: Extension, terminal: TerminalId) -> Offer? {
  edit found = try @lines.get(extension)
  id = try found.take_offer(terminal)
  Offer { id, calling: found.offers[id].calling, called: extension }
}

fn Lines.respond(
  edit self,
  extension: Str,
  terminal: TerminalId,
  id: OfferId,
  response: Response,
) -> Bool {
  edit found = @lines.get(extension) else return false
  end_of(extension, id).wake_all()
  found.respond(terminal, id, response)
}

fn Lines.leave(edit self, extension: Str, terminal: TerminalId) {
  edit found = @lines.get(extension) else return
  if found.leave(terminal) is some(id) { end_of(extension, id).wake_all() }
  @remove_if_unused(extension)
}

fn Lines.place(edit self, setup: Setup) -> OfferId fails Unplaced {
  edit found = @lines.get(setup.called) else fail Unplaced.not_registered
  if found.terminals.is_empty() { fail Unplaced.not_registered }
  id = found.place(setup.calling) else fail Unplaced.busy
  @queue.wake(setup.called, found.queued_count())
  id
}

fn Lines.stage(self, extension: Str, id: OfferId) -> Stage? { @lines.get(extension)?.stage(id) }

fn Lines.collect(edit self, extension: Str, id: OfferId) -> Outcome? {
  edit found = try @lines.get(extension)
  outcome = found.collect(id)
  end_of(extension, id).wake_all()
  @remove_if_unused(extension)
  outcome
}

fn Lines.remove_if_unused(edit self, extension: Str) {
  if @lines.get(extension) is some(found) and found.is_unused() {
    @first_free_id = max(@first_free_id, found.next_id)
    @lines.swap_remove(extension)
  }
}

// Wakes an offer's caller and its terminal when it ends.
pub fn end_of(extension: Str, id: OfferId) -> tasks.Notify {
  offer_ended.derive_from_text("{extension}/{id}")
}

pub fn has_ended(extension: Str, id: OfferId) -> Bool {
  match Exchange.stage(extension, id) {
    some(:queued) | some(:ringing(_)) => false
    some(:ended(_)) | none => true
  }
}

// A connection's registration. It lasts until it's dropped, however the connection ends.
pub unique type Terminal { extension: Extension, id: TerminalId }
  cleanup Exchange.leave(extension, id)

pub fn register(extension: Extension) -> Terminal {
  Terminal { extension, id: Exchange.register(extension) }
}

// From now until it gets an offer, callers can count on this terminal.
pub fn Terminal.start_waiting(self) { Exchange.start_waiting(@extension, @id) }

// Waits in line for an offer, which then rings here. Returns none if the switch is stopping.
pub fn Terminal.next_offer(self, edit connection: Connection) -> Offer? fails listener.EndReason {
  waiters.wait_in_queue(
    edit connection,
    [@extension.bytes],
    forever,
    waiters.WaitOptions {},
    query => Exchange.answer_waiter(@extension, query),
    _ => Exchange.take_offer(@extension, @id),
  )
}

// Returns the outcome of an offer that rang here. The response is ignored if it comes too late.
pub fn Terminal.respond(self, id: OfferId, response: Response) -> Outcome {
  if Exchange.respond(@extension, @id, id, response) { response.outcome } else { :timed_out }
}

// An offer whose caller is owed an outcome. The only way to be rid of one is `finish`.
pub unique type PendingOffer {
  pub readonly id: OfferId,
  called: Extension,
  backstop: Backstop,
} must finish

// Withdraws the offer if a panic or a limit ends its caller's session before `finish`.
unique type Backstop { called: Extension, id: OfferId } cleanup Exchange.collect(called, id)

pub fn place(setup: Setup) -> PendingOffer fails Unplaced {
  id = Exchange.place(setup)
  PendingOffer { id, called: setup.called, backstop: Backstop { called: setup.called, id } }
}

// Ends the offer, as a timeout unless its terminal has ended it already.
pub fn PendingOffer.finish(take self) -> Outcome {
  PendingOffer { id, called, backstop } = take self
  outcome = Exchange.collect(called, id)
  backstop.cancel_cleanup()
  outcome else panic("only its caller removes an offer")
}

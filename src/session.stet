// Serves one connection, a request at a time.
import tasks
import server/listener { Connection, EndReason }
import ./call { Extension, Offer, OfferId, Outcome, Releaser, Response, Setup }
import ./exchange { Exchange, Party, PendingOffer, Terminal, Unplaced }
import ./line { TerminalId }
import ./message { Message }
import ./refusal { Refusal }
import ./talk { Status }
import ./wire

part calling, waiting, talking

// SIGTERM doesn't interrupt a wait during a call, and has to end the call within a second.
const shutdown_check_interval = 500ms

pub const options: listener.Options = listener.Options {
  files_per_connection: 0,
  request_read_timeout: 10s,
  shutdown_timeout: 4s,
  limits: tasks.Limits { cpu: :per_slice(10s), memory: 1 << 20 },
}

// How long an offer may ring, and how long a call may stay connected after its answer.
pub data Times { ring: Duration, talk: Duration }

pub fn serve(edit connection: Connection, times: Times) fails EndReason {
  // A call is placed only as the request that was just read asks, once. After a hang-up, that
  // can only be a DIAL from a terminal that closed while it waited.
  claim before Exchange.place(setup, placed_by) {
    match placed_by {
      :setup => last wire.receive returned some(:setup(setup))
      :dial => last wire.receive returned some(:dial(setup))
    }
  }

  claim before serve_setup(_, _, _) {
    after serve_setup returned _ { wire.receive called }
  }

  claim before serve_dial(_, _, _) {
    after serve_dial returned _ { wire.receive called }
  }

  claim before Exchange.place(_, placed_by) {
    not has_seen_hang_up() or (placed_by is :dial and serve_wait returned :closed)
  }

  // A connection registers once, where it asked to, and acts only as that terminal until it ends.
  claim Exchange.register.calls.size <= 1
  claim before Exchange.register(extension) {
    last wire.receive returned some(:register(asked)) and asked == extension
  }

  claim before Exchange.start_waiting(extension, terminal) { is_registered_as(extension, terminal) }
  claim before Exchange.stop_waiting(extension, terminal) { is_registered_as(extension, terminal) }
  claim before Exchange.take_offer(extension, terminal) { is_registered_as(extension, terminal) }
  claim before Exchange.respond(extension, terminal, _, _) { is_registered_as(extension, terminal) }
  claim before Exchange.time_out(extension, terminal, _) { is_registered_as(extension, terminal) }
  claim before Exchange.open(extension, terminal, _) { is_registered_as(extension, terminal) }
  claim if succeeds or fails {
    Exchange.leave.calls.size == Exchange.register.calls.size
      and after Exchange.register(extension) returned terminal {
        Exchange.leave(extension, terminal) called
      }
  }

  // Callers only count on a terminal that has just asked for an offer.
  claim before Exchange.start_waiting(_, _) { last wire.receive returned some(:wait) }

  // A terminal is out of the line before its own call is placed, and takes no offer until it has
  // joined the line again.
  claim before Exchange.place(_) { is_out_of_line() }
  claim before Exchange.take_offer(_, _) {
    after Exchange.stop_waiting returned _ { Exchange.start_waiting called }
  }

  // Nothing goes around the claims of `serve_setup`, `serve_dial` and `serve_wait`.
  claim never uses wire.send except [
    serve_setup,
    serve_dial,
    serve_wait,
    register,
    wire.receive,
    wire.refuse,
  ]
  claim never uses Exchange.place except [serve_setup, serve_dial]
  claim never uses Exchange.collect except [serve_setup, serve_dial]
  claim never uses Exchange.start_waiting except [serve_wait]
  claim never uses Exchange.stop_waiting except [serve_wait]
  claim never uses Exchange.take_offer except [serve_wait]
  claim never uses Exchange.respond except [serve_wait]
  claim never uses Exchange.time_out except [serve_wait]
  claim never uses Exchange.open except [heed_terminal]
  claim never uses Exchange.status except [talk_as_caller, talk_as_terminal]
  claim never uses talk_as_caller except [serve_dial]
  claim never uses talk_as_terminal except [serve_wait]

  loop {
    invariant not has_seen_hang_up()

    connection.mark_idle()
    request = wire.receive(edit connection) else continue
    if request is :register(extension) { return serve_terminal(edit connection, extension, times) }
    if serve_as_caller(edit connection, request, times) is :hung_up { return }
  }
}

spec fn has_seen_hang_up() -> Bool {
  Connection.wait_for returned :peer_closed or Connection.wait_for_more_input_or failed _
}

spec fn is_registered_as(extension: Str, terminal: TerminalId) -> Bool {
  Exchange.register(extension) returned terminal and Exchange.leave never called
}

spec fn is_out_of_line() -> Bool {
  after Exchange.start_waiting returned _ {
    Exchange.stop_waiting called or Exchange.take_offer returned some(_)
  }
}

spec fn has_served_dials() -> Bool {
  after serve_wait returned :dialed(setup) { serve_dial(_, setup, _) called }
}

fn serve_terminal(edit connection: Connection, extension: Extension, times: Times) fails EndReason {
  // No DIAL that ended a wait is dropped.
  claim if succeeds or fails { has_served_dials() }

  terminal = register(edit connection, extension)
  loop {
    invariant not has_seen_hang_up() and is_out_of_line()
    invariant has_served_dials()

    connection.mark_idle()
    request = wire.receive(edit connection) else continue
    peer = if request is :wait {
      match serve_wait(edit connection, terminal, times) {
        :dialed(setup) => serve_dial(edit connection, setup, times)
        :closed => return serve_last_dials(edit connection, times)
        :served(served) => served
      }
    } else {
      serve_as_caller(edit connection, request, times)
    }

    if peer is :hung_up { return }
  }
}

// Serves what any connection may ask between calls, whether or not it has registered.
fn serve_as_caller(edit connection: Connection, request: Message, times: Times) -> Peer
    fails EndReason {
  match request {
    :setup(setup) => serve_setup(edit connection, setup, times)
    :dial(setup) => serve_dial(edit connection, setup, times)
    else => {
      turn_down(edit connection, request)
      :present
    }
  }
}

fn register(edit connection: Connection, extension: Extension) -> Terminal fails EndReason {
  claim before wire.send(_, sent) { sent == :registered(extension) }

  terminal = exchange.register(extension)
  connection.idle_timeout = forever  // It's silent during a call. TCP keepalive drops a dead one.
  wire.send(edit connection, :registered(extension))
  terminal
}

// After `dialed`, the terminal has left the line, and its DIAL has yet to be served. After
// `closed`, it has left too, and a DIAL may still be unread.
type WaitEnd = dialed(Setup) | closed | served(Peer)

fn serve_wait(edit connection: Connection, terminal: Terminal, times: Times) -> WaitEnd
    fails EndReason {
  // It takes one offer at most. The terminal is sent that offer once, and then its end once.
  claim before Exchange.take_offer(_, _) { Exchange.take_offer never returned some(_) }
  claim before Exchange.start_waiting(_, _) { Exchange.take_offer never called }
  claim before wire.send(_, sent) {
    if sent is :offer(offer) { Exchange.take_offer returned some(offer) }
  }

  claim before wire.send(_, sent) {
    match sent {
      :offer(_) => not has_sent_offer()
      :ended(id, outcome) =>
        has_sent_offer() and not has_sent_end() and is_end_of_offer(id, outcome)
      :waiting => Exchange.start_waiting called
      :opening(_) | :released(_) => has_sent_end() and has_stayed()
      else => sent is :refused(_)
    }
  }

  claim if succeeds { Exchange.take_offer never returned some(_) or has_sent_end() }

  // A DIAL that's read during the wait is handed on to be served, unless a call rings here first.
  claim if succeeds {
    after wait_in_line returned some(Heard { dialed: some(setup), .. }) {
      result == :dialed(setup) or has_sent_offer()
    }
  }

  claim before turn_down(_, request) { request is not :dial(_) or has_sent_offer() }
  claim if succeeds and result is :dialed(setup) {
    last wire.receive returned some(:dial(setup)) and not has_sent_offer()
  }

  // It always leaves the line, but without an offer only if none was due to it or it has gone.
  claim if succeeds { is_out_of_line() }
  claim before Exchange.stop_waiting(_, _) {
    last Exchange.take_offer returned none or listen returned :hung_up
  }

  // No reply is held back during the wait, which may last for hours.
  claim before listen(_, _) {
    after wire.send returned _ { Connection.flush returned _ }
  }

  // The exchange is only given what the terminal has just said of that offer, and only once.
  claim Exchange.respond.calls.size <= 1
  claim before Exchange.respond(_, _, id, response) {
    last wire.receive returned some(:respond(id, response))
      and any Exchange.take_offer returned some(offer) { offer.id == id }
  }

  // A terminal that stays is served as that call's terminal, and leaves it however this ends.
  claim before talk_as_terminal(_, talker, party, _) {
    party.side is :terminal
      and party.called == talker.extension
      and any Exchange.take_offer returned some(offer) { offer.id == party.id }
      and Exchange.respond(party.called, talker.id, party.id, :stay) returned true
  }

  claim talk_as_terminal.calls.size <= 1
  claim if succeeds { not has_stayed() or talk_as_terminal returned _ }
  claim if succeeds or fails {
    Exchange.drop_side.calls.size == if has_stayed() { 1 } else { 0 }
  }

  claim if succeeds or fails {
    every Exchange.drop_side(extension, id, side) returned _ {
      side is :terminal and Exchange.respond(extension, _, id, :stay).calls.size == 1
    }
  }

  // The exchange is asked to open a door only for an OPEN that was just read, and once for each.
  claim before Exchange.open(_, _, id) {
    last wire.receive returned some(:open(id))
      and after Exchange.open returned _ { wire.receive called }
  }

  claim if succeeds and result is not :served(:hung_up) | :closed { not has_seen_hang_up() }

  // The session isn't marked idle here, or a shutdown would cut it off while it rings.
  terminal.start_waiting()
  heard = wait_in_line(edit connection, terminal) else {
    terminal.stop_waiting()
    return :closed
  }

  offer = heard.offer else terminal.take_offer() else {
    terminal.stop_waiting()
    return if heard.dialed is some(setup) { :dialed(setup) } else { :served(:present) }
  }

  // An offer wins over a DIAL that crosses it, since its caller wasn't told busy.
  wire.send(edit connection, :offer(offer))
  if heard.dialed is some(setup) { turn_down(edit connection, :dial(setup)) }
  prove has_sent_offer() and not has_sent_end()
  prove Exchange.respond never called and Exchange.drop_side never called
  response = ring(edit connection, terminal, offer, times.ring)
  if response is not some(:stay) {
    wire.send(edit connection, :ended(offer.id, response?.outcome else :timed_out))
    return :served(:present)
  }

  party = terminal.stay(offer.id)
  prove Exchange.respond(party.called, _, offer.id, :stay).calls.size == 1
  deadline = Clock.monotonic() + times.talk
  wire.send(edit connection, :ended(offer.id, :answered))
  prove has_sent_offer() and has_sent_end() and has_stayed()
  :served(talk_as_terminal(edit connection, terminal, party, deadline))
}

spec fn has_sent_offer() -> Bool {
  any wire.send(_, sent) returned _ { sent is :offer(_) }
}

spec fn has_sent_end() -> Bool {
  any wire.send(_, sent) returned _ { sent is :ended(_, _) }
}

spec fn has_stayed() -> Bool { Exchange.respond(_, _, _, :stay) returned true }

// Whether `id` is the offer that was sent, and `outcome` is the response that the exchange
// accepted. It's a timeout only if the response came too late, or the offer was seen to be over.
spec fn is_end_of_offer(id: OfferId, outcome: Outcome) -> Bool {
  any wire.send(_, sent) returned _ {
    sent is :offer(offer)
      and offer.id == id
      and if Exchange.respond returned true {
        any Exchange.respond(_, _, _, response) returned true { outcome == response.outcome }
      } else {
        outcome == :timed_out and (Exchange.respond returned false or was_seen_over(offer))
      }
  }
}

spec fn was_seen_over(offer: Offer) -> Bool {
  any Exchange.stage(extension, id) returned stage {
    extension == offer.called and id == offer.id and stage is none | some(:ended(_))
  }
}

// Waits for the terminal's response to `offer`, and returns it. Returns none after a timeout.
fn ring(
  edit connection: Connection,
  terminal: Terminal,
  offer: Offer,
  ring_time: Duration,
) -> Response? fails EndReason {
  claim every wire.send(_, sent) returned _ { sent is :refused(_) }
  claim every Exchange.respond(_, _, id, response) returned is_accepted {
    succeeds and id == offer.id and result == if is_accepted { response } else { none }
  }

  // The caller's session keeps the time too, but one that dials may be stuck in sending refusals.
  deadline = Clock.monotonic() + ring_time
  while not exchange.has_ended(offer.called, offer.id) {
    invariant every wire.send(_, sent) returned _ { sent is :refused(_) }
    invariant Exchange.respond never called and not has_seen_hang_up()

    if is_time_up(deadline) {
      terminal.time_out(offer.id)
      continue
    }

    input = next_input(
      edit connection,
      exchange.news_of(offer.called, offer.id),
      deadline,
      () => exchange.has_ended(offer.called, offer.id),
    )
    match input {
      :request(:respond(id, response)) if id == offer.id => {
        is_accepted = terminal.respond(id, response)
        return if is_accepted { response } else { none }
      }
      :request(request) => turn_down(edit connection, request)
      :closed => fail EndReason.closed
      :nothing => {}
    }
  }

  none
}

// A hang-up is only noticed once, so it has to end the session. Otherwise a setup that the caller
// had sent ahead would ring for nobody.
type Peer = present | hung_up

// A shutdown cuts every ring time and talk time short.
fn is_time_up(deadline: MonotonicTime) -> Bool {
  Clock.monotonic() >= deadline or listener.is_draining()
}

fn time_to_next_check(deadline: MonotonicTime) -> Duration {
  min(deadline - Clock.monotonic(), shutdown_check_interval)
}

// `closed` means that the peer has closed its sending side, though it may still be listening.
type Input = request(Message) | closed | nothing

// Reads a request if the whole of one has arrived. Otherwise it waits until more arrives,
// `has_news` is true or it's time to check `deadline`. A read that waited for the rest of a frame
// would miss those.
fn next_input(
  edit connection: Connection,
  key: tasks.Notify,
  deadline: MonotonicTime,
  has_news: concurrent nonblocking fn() -> Bool,
) -> Input fails EndReason {
  if wire.can_receive(connection) {
    return :request(wire.receive(edit connection) else return :nothing)
  }

  _ = connection.wait_for_more_input_or(key, time_to_next_check(deadline), has_news) catch :closed {
    return :closed
  }

  :nothing
}

// Refuses a message that is well formed, but that this connection may not send now.
fn turn_down(edit connection: Connection, request: Message) fails EndReason {
  match request {
    :respond(_, _) => wire.refuse(edit connection, :no_such_offer, message.offer_tag)
    :open(_) => wire.refuse(edit connection, :not_connected, message.offer_tag)
    else => wire.refuse(edit connection, :out_of_turn, request.kind().code)
  }
}

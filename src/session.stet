// Serves one connection, a request at a time.
import tasks
import server/listener { Connection, EndReason }
import ./backlog
import ./call { Extension, Offer, OfferId, Outcome, Releaser, Response, Setup }
import ./exchange { Exchange, Party, PendingOffer, Terminal, Unplaced }
import ./line { TerminalId }
import ./message { Message }
import ./refusal { Refusal }
import ./talk { Status }
import ./wire

part calling, waiting, ringing, talking

// SIGTERM doesn't interrupt a wait during a call, and has to end the call within a second.
const shutdown_check_interval = 500ms

pub const options: listener.Options = listener.Options {
  files_per_connection: 0,
  request_read_timeout: 10s,
  shutdown_timeout: 4s,
  limits: tasks.Limits { cpu: :per_slice(10s), memory: 1 << 20 },
}

// How long an offer may ring, and how long a call may stay connected after its answer.
pub data Times { ring: Duration, talk: Duration }

pub fn serve(edit connection: Connection, times: Times) fails EndReason {
  // A call is placed only as the request that was just read asks, once. After a hang-up, that
  // can only be a DIAL from a terminal that closed while it waited.
  claim before Exchange.place(setup, placed_by) {
    match placed_by {
      :setup => last wire.receive returned some(:setup(setup))
      :dial => last wire.receive returned some(:dial(setup))
    }
  }

  claim before serve_setup(_, _, _) {
    after serve_setup returned _ { wire.receive called }
  }

  claim before serve_dial(_, _, _) {
    after serve_dial returned _ { wire.receive called }
  }

  claim before Exchange.place(_, placed_by) {
    not has_seen_hang_up() or (placed_by is :dial and wait_in_line returned :closed)
  }

  // A connection registers once, where it asked to, and acts only as that terminal until it ends.
  claim Exchange.register.calls.size <= 1
  claim before Exchange.register(extension) {
    last wire.receive returned some(:register(asked)) and asked == extension
  }

  claim before Exchange.start_waiting(extension, terminal) { is_registered_as(extension, terminal) }
  claim before Exchange.stop_waiting(extension, terminal) { is_registered_as(extension, terminal) }
  claim before Exchange.take_offer(extension, terminal) { is_registered_as(extension, terminal) }
  claim before Exchange.respond(extension, terminal, _, _) { is_registered_as(extension, terminal) }
  claim before Exchange.time_out(extension, terminal, _) { is_registered_as(extension, terminal) }
  claim before Exchange.open(extension, terminal, _) { is_registered_as(extension, terminal) }
  claim if succeeds or fails {
    Exchange.leave.calls.size == Exchange.register.calls.size
      and after Exchange.register(extension) returned terminal {
        Exchange.leave(extension, terminal) called
      }
  }

  // Callers only count on a terminal that has just asked for an offer.
  claim before Exchange.start_waiting(_, _) { last wire.receive returned some(:wait) }

  // A terminal is out of the line before its own call is placed, and takes no offer until it has
  // joined the line again.
  claim before Exchange.place(_) { is_out_of_line() }
  claim before Exchange.take_offer(_, _) {
    after Exchange.stop_waiting returned _ { Exchange.start_waiting called }
  }

  // Nothing goes around the claims of the parts.
  claim never uses wire.send except [
    serve_setup,
    serve_dial,
    wait_in_line,
    serve_offer,
    register,
    wire.receive,
    wire.refuse,
  ]
  claim never uses Exchange.place except [serve_setup, serve_dial]
  claim never uses Exchange.collect except [serve_setup, serve_dial]
  claim never uses Exchange.start_waiting except [wait_in_line]
  claim never uses Exchange.stop_waiting except [wait_in_line]
  claim never uses Exchange.take_offer except [wait_in_line]
  claim never uses Exchange.respond except [serve_offer]
  claim never uses Exchange.time_out except [serve_offer]
  claim never uses Exchange.open except [heed_terminal]
  claim never uses Exchange.status except [talk_as_caller, talk_as_terminal]
  claim never uses wait_in_line except [serve_wait]
  claim never uses serve_offer except [serve_wait]
  claim never uses talk_as_caller except [serve_dial]
  claim never uses talk_as_terminal except [serve_offer]

  loop {
    invariant not has_seen_hang_up()

    connection.mark_idle()
    request = wire.receive(edit connection) else continue
    if request is :register(extension) { return serve_terminal(edit connection, extension, times) }
    if serve_as_caller(edit connection, request, times) is :hung_up { return }
  }
}

spec fn has_seen_hang_up() -> Bool {
  Connection.wait_for returned :peer_closed or Connection.wait_for_more_input_or failed _
}

spec fn is_registered_as(extension: Str, terminal: TerminalId) -> Bool {
  Exchange.register(extension) returned terminal and Exchange.leave never called
}

spec fn is_out_of_line() -> Bool {
  after Exchange.start_waiting returned _ {
    Exchange.stop_waiting called or Exchange.take_offer returned some(_)
  }
}

fn serve_terminal(edit connection: Connection, extension: Extension, times: Times) fails EndReason {
  terminal = register(edit connection, extension)
  loop {
    invariant not has_seen_hang_up() and is_out_of_line()

    connection.mark_idle()
    request = wire.receive(edit connection) else continue
    peer = if request is :wait {
      serve_wait(edit connection, terminal, times)
    } else {
      serve_as_caller(edit connection, request, times)
    }

    if peer is :hung_up { return }
  }
}

// Serves what any connection may ask between calls, whether or not it has registered.
fn serve_as_caller(edit connection: Connection, request: Message, times: Times) -> Peer
    fails EndReason {
  match request {
    :setup(setup) => serve_setup(edit connection, setup, times)
    :dial(setup) => serve_dial(edit connection, setup, times)
    else => {
      turn_down(edit connection, request)
      :present
    }
  }
}

fn register(edit connection: Connection, extension: Extension) -> Terminal fails EndReason {
  claim before wire.send(_, sent) { sent == :registered(extension) }

  terminal = exchange.register(extension)
  connection.idle_timeout = forever  // It's silent during a call. TCP keepalive drops a dead one.
  wire.send(edit connection, :registered(extension))
  terminal
}

// A hang-up is only noticed once, so it has to end the session. Otherwise a setup that the caller
// had sent ahead would ring for nobody.
type Peer = present | hung_up

// A shutdown cuts every ring time and talk time short.
fn is_time_up(deadline: MonotonicTime) -> Bool {
  Clock.monotonic() >= deadline or listener.is_draining()
}

fn time_to_next_check(deadline: MonotonicTime) -> Duration {
  min(deadline - Clock.monotonic(), shutdown_check_interval)
}

// `closed` means that the peer has closed its sending side, though it may still be listening.
type Input = request(Message) | closed | nothing

// Reads a request if the whole of one has arrived. Otherwise it waits until more arrives,
// `has_news` is true or it's time to check `deadline`. A read that waited for the rest of a frame
// would miss those.
fn next_input(
  edit connection: Connection,
  key: tasks.Notify,
  deadline: MonotonicTime,
  has_news: concurrent nonblocking fn() -> Bool,
) -> Input fails EndReason {
  if wire.can_receive(connection) {
    return :request(wire.receive(edit connection) else return :nothing)
  }

  _ = connection.wait_for_more_input_or(key, time_to_next_check(deadline), has_news) catch :closed {
    return :closed
  }

  :nothing
}

// Refuses a message that is well formed, but that this connection may not send now.
fn turn_down(edit connection: Connection, request: Message) fails EndReason {
  match request {
    :respond(_, _) => wire.refuse(edit connection, :no_such_offer, message.offer_tag)
    :open(_) => wire.refuse(edit connection, :not_connected, message.offer_tag)
    else => wire.refuse(edit connection, :out_of_turn, request.kind().code)
  }
}

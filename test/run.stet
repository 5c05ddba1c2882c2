// Runs the built switch on real sockets, with many calls at once and with the largest frame. Its
// path is in PROGRAM, and a free port is in PORT.
import exec
import net
import settings
import tasks
import /src/call { Extension, Offer, Response, Setup }
import /src/message { Message }
import /src/refusal { Refusal }
import /src/wire
import ./frames

const terminal_count = 300

type Peer { socket: net.Conn, input: List<u8> = [], unread: Deque<Message> = Deque() }

fn Peer.send(self, outgoing: Message) { @socket.add(message.encode(outgoing)) }

fn Peer.receive(edit self) -> Message {
  loop {
    if @unread.pop_front() is some(incoming) { return incoming }
    @input.extend(@socket.next() else panic("the switch closed a connection"))
    for incoming in frames.take_messages(edit @input) { @unread.push_back(incoming) }
  }
}

fn Peer.must_receive(edit self, wanted: Message) {
  if @receive() != wanted { panic("the switch sent the wrong message") }
}

fn Peer.receive_offer(edit self) -> Offer {
  :offer(offer) = @receive() else panic("the switch sent something other than an offer")
  offer
}

fn connect(port: net.Port) -> Peer { Peer { socket: net.connect("127.0.0.1", port) } }

fn waiting_terminal(port: net.Port, extension: Extension = "101") -> Peer {
  var terminal = connect(port)
  terminal.send(:register(extension))
  terminal.send(:wait)
  terminal.must_receive(:registered(extension))
  terminal.must_receive(:waiting)
  terminal
}

// A terminal responds by its caller's number, so an outcome that goes astray is noticed.
fn response_to(caller: Int) -> Response { [Response.answer, :reject, :busy][caller % 3] }

fn call_every_terminal(port: net.Port) {
  var terminals = List.filled_by(terminal_count, _ => waiting_terminal(port))
  var callers = List.filled_by(terminal_count, _ => connect(port))
  for index, caller in callers {
    caller.send(:setup(Setup { reference: u16(index), calling: "{index}", called: "101" }))
  }

  for edit terminal in terminals {
    offer = terminal.receive_offer()
    response = response_to(offer.calling.to_int() else panic("not a number"))
    terminal.send(:respond(offer.id, response))
    terminal.must_receive(:ended(offer.id, response.outcome))
  }

  for index, edit caller in callers {
    caller.must_receive(:outcome(u16(index), response_to(index).outcome))
  }
}

// Connects many calls at once. Each terminal opens its door a different number of times.
fn connect_every_terminal(port: net.Port) -> List<Peer> {
  var terminals = List.filled_by(terminal_count, _ => waiting_terminal(port))
  var doors = List.filled_by(terminal_count, _ => connect(port))
  for index, door in doors {
    door.send(:dial(Setup { reference: u16(index), calling: "{index}", called: "101" }))
  }

  for edit terminal in terminals {
    offer = terminal.receive_offer()
    open_count = offer.calling.to_int() else panic("not a number")
    terminal.send(:respond(offer.id, :stay))
    for _ in 0..open_count { terminal.send(:open(offer.id)) }

    terminal.must_receive(:ended(offer.id, :answered))
    for _ in 0..open_count { terminal.must_receive(:opening(offer.id)) }
  }

  for index, edit door in doors {
    door.must_receive(:outcome(u16(index), :answered))
    for _ in 0..index { door.must_receive(:unlock(u16(index))) }
  }

  terminals.append(doors)
  terminals
}

// Adds some 2,000 empty elements to a message, whose body has to have an even size.
fn padded_to_largest(outgoing: Message) -> List<u8> {
  var frame = message.encode(outgoing)
  frame.grow_to(message.header_size + wire.max_body_size, 0)
  concat([frame[..1], u16(wire.max_body_size).be_bytes(), frame[3..]])
}

// The setup is left to ring until it times out.
fn send_largest_setup(port: net.Port) {
  var terminal = waiting_terminal(port), caller = connect(port)
  frame = padded_to_largest(:setup(Setup { reference: 1, calling: "200", called: "101" }))
  caller.socket.add(frame)
  offer = terminal.receive_offer()
  caller.must_receive(:outcome(1, :timed_out))
  terminal.must_receive(:ended(offer.id, :timed_out))

  caller.socket.add(concat([frame[..1], u16(wire.max_body_size + 1).be_bytes()]))
  caller.must_receive(:refused(Refusal { cause: :bad_length, culprit: frame[0] }))
}

// Each handset dials the concierge as it waits. The last sends the largest DIAL, behind as many
// other messages as fit with it in 64 KB.
fn dial_from_every_terminal(port: net.Port) {
  var handsets = List.filled_by(terminal_count, _ => waiting_terminal(port, "102"))
  var desks = List.filled_by(terminal_count, _ => waiting_terminal(port, "100"))
  stray_count = ((64 << 10) - wire.max_body_size) / message.header_size - 1
  for index, handset in handsets {
    dial = Message.dial(Setup { reference: u16(index), calling: "{index}", called: "100" })
    if index < terminal_count - 1 {
      handset.send(dial)
    } else {
      handset.socket.add(frames.blank(0x07, stray_count))
      handset.socket.add(padded_to_largest(dial))
    }
  }

  for edit desk in desks {
    offer = desk.receive_offer()
    desk.send(:respond(offer.id, response_to(offer.calling.to_int() else panic("not a number"))))
  }

  for _ in 0..stray_count {
    handsets[terminal_count - 1].must_receive(:refused(Refusal {
      cause: :out_of_turn,
      culprit: 0x07,
    }))
  }

  for index, edit handset in handsets {
    handset.must_receive(:outcome(u16(index), response_to(index).outcome))
  }

  var door = connect(port)
  door.send(:setup(Setup { reference: 1, calling: "200", called: "102" }))
  door.must_receive(:outcome(1, :busy))
}

fn call_to(called: Extension) -> Setup { Setup { reference: 7, calling: "200", called } }

// The handset sends far more than 64 KB while it waits, and then a DIAL along with its close.
fn dial_behind_a_flood(port: net.Port) {
  var handset = waiting_terminal(port, "103")
  handset.socket.add(frames.blank(0x02, 30_000) + message.encode(:dial(call_to("103"))))
  Net.shutdown(handset.socket)
  for _ in 0..30_000 {
    handset.must_receive(:refused(Refusal { cause: :out_of_turn, culprit: 0x02 }))
  }

  handset.must_receive(:outcome(7, :busy))
}

// The first handset reads nothing, and sends until the switch is stuck in refusing it.
fn call_past_a_stuck_handset(port: net.Port) {
  stuck = waiting_terminal(port, "104")
  var second = waiting_terminal(port, "104"), door = connect(port)
  flood = frames.blank(0x02, 10_000)
  while tasks.limit_waits(1s, () => Net.write(stuck.socket, flood)) is :sent {}

  door.send(:dial(call_to("104")))
  door.must_receive(:outcome(7, :timed_out))
  door.send(:dial(call_to("104")))
  offer = second.receive_offer()
  second.send(:respond(offer.id, :reject))
  door.must_receive(:outcome(7, :rejected))
}

fn main() {
  program = Env.get("PROGRAM") else panic("PROGRAM isn't set")
  port = settings.port("PORT") else panic("PORT isn't set")
  command = exec.any_program(program, ["--listen", "127.0.0.1:{port}", "--ring-time", "5s"])
  :started(server) = exec.start(command, exec.Start { output: :pipe, error: :inherit })
    else panic("the switch didn't start")
  if Exec.stream(server, :output)?.next() is none { panic("the switch didn't start") }

  var connected = tasks.limit_waits(60s, () => {
    call_every_terminal(port)
    send_largest_setup(port)
    dial_from_every_terminal(port)
    dial_behind_a_flood(port)
    call_past_a_stuck_handset(port)
    connect_every_terminal(port)
  })

  if exec.stop(server, :term, 10s) is not :exited(0) { panic("the switch didn't stop cleanly") }
  tasks.limit_waits(10s, () => {
    for edit peer in connected { peer.must_receive(:released(:switch)) }
  })
}

// What scripted tests share. Such a test is `with session`, and its callers and terminals all use
// the switch at the same time, over a simulated network. For one peer at a time, see scenes.tests.
import test_peers { Client, PeerEvent, Step, with_peers }
import server/listener
import ../call { Extension, OfferId, Response, Setup }
import ../message { Message }
import ../session { Peers }
import /test/frames

const switch_port = 7100

// These fall on both sides of the ring time and the talk time, and exactly on them.
pub table Delay | ms: Int {
  at_once       | 0
  soon          | 500
  at_limit      | 2000
  late          | 2500
}

pub type Parting = releases | closes_sending_side | disconnects | resets | lingers

// A terminal that lets its caller in stays, opens at once, opens again later and then parts.
pub type Habit =
  | responds(Response, Delay)
  | ignores
  | disconnects(Delay)
  | lets_in(answer: Delay, open_again: Delay, parting: Parting)

pub data Callee { is_at_102: Bool, habit: Habit }
pub data Caller { calls_102: Bool, delay: Delay, gives_up: Delay? }

// A caller that dials, and parts that long afterwards, whether or not it has been answered.
pub data Visitor { delay: Delay, patience: Delay, parting: Parting }

pub fn at_101(habit: Habit) -> Callee { Callee { is_at_102: false, habit } }

pub fn rejecting(delay: Delay) -> Callee { at_101(:responds(:reject, delay)) }

pub fn crowd(size: Size) -> List<Caller> {
  List.filled(size, Caller { calls_102: false, delay: :at_once, gives_up: none })
}

pub const call_7 = Setup { reference: 7, calling: "200", called: "101" }

pub const dial_102 = Message.dial(Setup { reference: 9, calling: "101", called: "102" })

fn extension_of(is_102: Bool) -> Extension {
  if is_102 { "102" } else { "101" }
}

// Each caller has a number of its own, by which its offer is known.
fn setup_of(index: Int, caller: Caller) -> Setup {
  Setup {
    reference: u16(1000 + index),
    calling: "2{index}",
    called: extension_of(caller.calls_102),
  }
}

pub fn visitor_setup(index: Int) -> Setup {
  Setup { reference: u16(2000 + index), calling: "3{index}", called: "101" }
}

pub fn connect(after_ms: Int) -> Step { Step { after_ms, action: :dial(switch_port) } }

pub fn say(outgoing: Message, after_ms: Int = 0) -> Step {
  Step { after_ms, action: :send(message.encode(outgoing)) }
}

pub const stop_reading = Step { action: :limit_reads(0, 1000) }

// Its session is soon stuck in sending the refusals.
pub fn flood_without_reading() -> List<Step> {
  junk = frames.blank(0x02, 20_000)
  [stop_reading, Step { action: :send(junk), after_ms: 100 }]
}

pub fn part(parting: Parting, after_ms: Int) -> List<Step> {
  match parting {
    :releases => [say(:release, after_ms)]
    :closes_sending_side => [Step { action: :shutdown, after_ms }]
    :disconnects => [Step { action: :close, after_ms }]
    :resets => [Step { action: :reset, after_ms }]
    :lingers => []
  }
}

// The clients are named "callee 0", "caller 0" and so on. Each callee waits until 20 seconds are
// up.
pub fn scripts(callees: [Callee], callers: [Caller]) -> List<Client> {
  var clients = List<Client>()
  for index, callee in callees {
    steps: List<Step> = [connect(100), say(:register(extension_of(callee.is_at_102))), say(:wait)]
    clients.push(Client { name: "callee {index}", steps })
    clients.push(Client {
      name: "callee {index}",
      steps: [Step { action: :close, after_ms: 20_000 }],
    })
  }

  for index, caller in callers {
    var steps: List<Step> = [
      connect(100),
      say(:setup(setup_of(index, caller)), 500 + caller.delay.ms),
    ]
    if caller.gives_up is some(delay) { steps.push(Step { action: :shutdown, after_ms: delay.ms }) }
    clients.push(Client { name: "caller {index}", steps })
  }

  clients
}

pub fn visitor_scripts(visitors: [Visitor]) -> List<Client> {
  List.filled_by(visitors.size, index => {
    Visitor { delay, patience, parting } = visitors[index]
    steps =
      [connect(100), say(:dial(visitor_setup(index)), 500 + delay.ms)] + part(parting, patience.ms)
    Client { name: "visitor {index}", steps }
  })
}

// A handset that registers 101 ahead of the callees, and then takes `steps`.
pub fn handset(steps: [Step]) -> Client {
  registering = [connect(20), say(:register("101"))]
  Client { name: "handset", steps: registering[..] + steps }
}

pub fn index_of(peer: Str) -> Int {
  peer.words().last()?.to_int() else panic("a peer has a number")
}

// Returns none for a peer that isn't one of `callees`, and so only follows its script.
fn habit_of(callees: [Callee], peer: Str) -> Habit? {
  if peer.starts_with("callee") { callees[index_of(peer)].habit } else { none }
}

// Returns what a terminal with this habit does when it's sent `incoming`. It waits again as soon as
// its call is over.
fn Habit.reaction(self, incoming: Message) -> List<Step> {
  stays = self is :lets_in(_, _, _) | :responds(:stay, _)
  match incoming {
    :offer(offer) => @response_to(offer.id)
    :ended(_, :answered) if stays => []
    :ended(_, _) | :released(_) => [say(:wait)]
    else => []
  }
}

fn Habit.response_to(self, id: OfferId) -> List<Step> {
  match self {
    :responds(response, delay) => [say(:respond(id, response), delay.ms)]
    :disconnects(delay) => [Step { action: :close, after_ms: delay.ms }]
    :ignores => []
    :lets_in(answer, open_again, parting) => {
      opening = [say(:respond(id, :stay), answer.ms), say(:open(id)), say(:open(id), open_again.ms)]
      opening[..] + part(parting, 0)
    }
  }
}

fn react(callees: [Callee], event: PeerEvent, edit received: List<u8>) -> List<Step> {
  var steps = List<Step>()
  for incoming in frames.take_messages(edit received) {
    Peers.record(event.peer, incoming)
    if habit_of(callees, event.peer) is some(habit) { steps += habit.reaction(incoming) }
  }

  steps
}

fn no_offer_is_at_two_terminals() -> Bool {
  offers = Peers.offers().map(((_, offer)) => offer)
  Set.of(offers.map(offer => offer.calling)).size == offers.size
    and Set.of(offers.map(offer => (offer.called, offer.id))).size == offers.size
}

// Runs the switch beside its clients. Each of `callees` also acts on its habit.
pub fn run(
  callees: [Callee],
  clients: [Client],
  ring_time: Duration = 2s,
  duration: Duration = 25s,
) {
  times = session.Times { ring: ring_time, talk: 2s }
  always(no_offer_is_at_two_terminals, () => {
    _ = with_peers(
      duration,
      [],
      clients,
      (event, received) => react(callees, event, edit received),
      () => listener.serve(
        "127.0.0.1",
        switch_port,
        session.options,
        _ => {},
        connection => session.serve(edit connection, times),
        (_, _) => {},
      ),
    )
  })
}

// Checks what a caller was told, if anything, against what became of its offer.
pub fn check_call(callees: [Callee], index: Int, caller: Caller) {
  setup = setup_of(index, caller)
  told = Peers.told("caller {index}")
  expect told.size <= 1
  if told is [:outcome(reference, _)] { expect reference == setup.reference }

  rang = Peers.offers().filter(((_, offer)) => offer.calling == setup.calling)
  (peer, offer) = rang.first() else {
    expect not told.has(:outcome(setup.reference, :answered))
    return
  }

  callee = callees[index_of(peer)]
  expect offer.called == setup.called and callee.is_at_102 == caller.calls_102

  reply = told.first() else return
  :outcome(_, outcome) = reply else panic("a call that rang was refused")
  if outcome is :answered {
    expect callee.habit is :responds(:answer | :stay, _) | :lets_in(_, _, _)
  }

  if outcome is :busy { expect callee.habit is :responds(:busy, _) }
  for incoming in Peers.told(peer) {
    if incoming is :ended(id, its_outcome) and id == offer.id { expect its_outcome == outcome }
  }
}

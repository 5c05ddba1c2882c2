// What scenes share. A scene is a test `with scenarios`, which runs the real main on a simulated
// network and clock, and plays one peer at a time. For peers that act at once, see peers.tests.
import server/scenarios { write_bytes }
import ../call { Extension, OfferId, Response, Setup }
import ../main { with_switch }
import ../message { Message }
import ../refusal { Cause, Refusal }
import /test/frames

pub fn with_short_times(scene: fn()) { with_switch(ring_time: "5s", talk_time: "2s", scene) }

pub fn messages_in(bytes: [u8]) -> List<Message> {
  var rest = copy bytes
  messages = frames.take_messages(edit rest)
  expect rest.is_empty()
  messages
}

// Writes to the named connection, which stays open, and returns what arrives within 200 ms.
pub fn send_bytes(name: Str, bytes: [u8]) -> List<Message> {
  messages_in(write_bytes(name, bytes, 200ms).bytes())
}

pub fn send(name: Str, request: Message) -> List<Message> {
  send_bytes(name, message.encode(request))
}

pub fn receive(name: Str) -> List<Message> { send_bytes(name, []) }

// Its two bytes differ, and neither is zero, so a reply has to carry both.
pub const reference: u16 = 0xa107

pub fn setup(called: Extension) -> Message { :setup(Setup { reference, calling: "200", called }) }

pub fn dial(number: u16) -> Message {
  :dial(Setup { reference: number, calling: "200", called: "101" })
}

pub fn refused(cause: Cause, culprit: u8) -> Message { :refused(Refusal { cause, culprit }) }

// The replies to `count` WAITs that are out of turn.
pub fn wait_refusals(count: Size) -> List<Message> {
  List.filled(count, refused(:out_of_turn, 0x02))
}

// What a terminal is told when it responds to a SETUP, whose caller doesn't stay.
pub fn end_of_setup(id: OfferId, response: Response) -> List<Message> {
  if response is :stay {
    [:ended(id, :answered), :released(:caller)]
  } else {
    [:ended(id, response.outcome)]
  }
}

pub fn wait_at(name: Str, extension: Extension) {
  expect send(name, :register(extension)) == [:registered(extension)]
  expect send(name, :wait) == [:waiting]
}

// Expects the named terminal to have been sent just this offer, and returns its id.
pub fn offer_at(name: Str, calling: Extension, called: Extension) -> OfferId {
  [:offer(offer)] = receive(name) else panic("{name} didn't ring")
  expect offer.calling == calling and offer.called == called
  offer.id
}

// Has `caller` send a SETUP or a DIAL, expects `terminal` to ring, and returns the offer's id.
pub fn ring(caller: Str, terminal: Str, request: Message) -> OfferId {
  :setup(call) | :dial(call) = request else panic("that message places no call")
  expect send(caller, request) == []
  offer_at(terminal, call.calling, call.called)
}

// Has "door" dial "desk", which waits at 101, and returns the offer's id.
pub fn start_visit() -> OfferId {
  wait_at("desk", "101")
  ring("door", "desk", dial(7))
}

// Starts a visit, which "desk" answers and stays in.
pub fn connect_visit() -> OfferId {
  id = start_visit()
  expect send("desk", :respond(id, :stay)) == [:ended(id, :answered)]
  expect receive("door") == [:outcome(7, :answered)]
  id
}

// Begins with "handset" waiting at 101 and "concierge" at 100, and ends by expecting silence.
pub fn with_concierge(scene: fn()) {
  with_switch(ring_time: "5s", () => {
    wait_at("handset", "101")
    wait_at("concierge", "100")
    scene()
    for name in ["handset", "concierge", "second", "door"] { expect receive(name) == [] }
  })
}

pub fn dial_out(called: Extension) -> Message {
  :dial(Setup { reference: 9, calling: "101", called })
}

// DIAL 9, from 101 to 100.
pub const dial_9: List<u8> = [
  0x05, 0, 0x0e, 0x82, 2, 0, 9, 0x83, 3, '1', '0', '1', 0x84, 3, '1', '0', '0',
]

pub const dial_with_no_number: List<u8> = [0x05, 0, 9, 0x82, 2, 0, 9, 0x83, 3, '1', '0', '1']

// A plain model of the switch, written from README.md and NOTES.md.
import server/scenarios { close, wait, write_bytes }
import ../call { Extension, OfferId, Releaser, Response, Setup }
import ../main { with_switch }
import ../message { Message }
import ./scenes { offer_at, receive, refused, send }

type Peer = desk | door | gate | hall | lift
type Floor = first | second

type Action =
  | register(Peer, Floor)
  | wait(Peer, Floor)  // The peer registers first, if it hasn't yet.
  | call(Peer, Floor, reference: u16, is_dialed: Bool)
  | respond(Peer, Response)
  | stay  // The terminal that has rung longest responds, so that calls are often connected.
  | open(Peer)
  | release(Peer)
  | disconnect(Peer)
  | let_calls_time_out

data ModelCall { caller: Peer, reference: u16, terminal: Peer, id: OfferId, is_dialed: Bool }

type Model {
  registered: Map<Peer, Extension> = Map(),
  waiting: List<Peer> = [],     // longest first
  calls: List<ModelCall> = [],  // those that ring
  connected: List<ModelCall> = [],
  used_ids: Set<(Extension, OfferId)> = Set(),
}

fn extension_on(floor: Floor) -> Extension {
  if floor is :first { "101" } else { "0101" }
}

fn setup_from(peer: Peer, floor: Floor, number: u16) -> Setup {
  Setup { reference: number, calling: "2{Int(peer)}", called: extension_on(floor) }
}

fn Model.call_ringing(self, peer: Peer) -> ModelCall? {
  @calls.first_where(call => call.terminal == peer)
}

fn ModelCall.has(self, peer: Peer) -> Bool { @caller == peer or @terminal == peer }

fn Model.is_in_call(self, peer: Peer) -> Bool { (@calls + @connected).any(call => call.has(peer)) }

// What a peer sends after a WAIT or a SETUP is read later, so the model leaves it silent, unless
// it's waiting and dials.
fn Model.is_held(self, peer: Peer) -> Bool {
  @waiting.has(peer) or @calls.any(call => call.caller == peer and not call.is_dialed)
}

fn Model.register(edit self, peer: Peer, extension: Extension) {
  reply = send(peer.name, :register(extension))
  if @registered.has(peer) or @is_in_call(peer) {
    expect reply == [refused(:out_of_turn, 0x01)]
  } else {
    expect reply == [:registered(extension)]
    @registered[peer] = extension
  }
}

fn Model.wait(edit self, peer: Peer) {
  reply = send(peer.name, :wait)
  if @is_in_call(peer) {
    expect reply == [refused(:out_of_turn, 0x02)]
  } else {
    expect reply == [:waiting]
    @waiting.push(peer)
  }
}

fn Model.call(edit self, caller: Peer, request: Setup, is_dialed: Bool) {
  reply = send(caller.name, if is_dialed { :dial(request) } else { :setup(request) })
  @waiting.retain(peer => peer != caller)
  if @is_in_call(caller) {
    expect reply == [refused(:out_of_turn, if is_dialed { 0x05 } else { 0x03 })]
  } else if not @registered.values().has(request.called) {
    expect reply == [refused(:not_registered, 0x84)]
  } else if @waiting.find_where(peer => @registered[peer] == request.called) is some(at) {
    terminal = @waiting.remove(at)
    expect reply == []
    id = offer_at(terminal.name, request.calling, request.called)
    expect @used_ids.add((request.called, id))
    @calls.push(ModelCall { caller, reference: request.reference, terminal, id, is_dialed })
  } else {
    expect reply == [:outcome(request.reference, :busy)]
  }
}

fn Model.respond(edit self, peer: Peer, response: Response) {
  call = @call_ringing(peer) else {
    // It tries to respond to another terminal's offer.
    id = @calls.first()?.id else 1
    expect send(peer.name, :respond(id, response)) == [refused(:no_such_offer, 0x85)]
    return
  }

  var to_terminal: List<Message> = [:ended(call.id, response.outcome)]
  var to_caller: List<Message> = [:outcome(call.reference, response.outcome)]
  match (call.is_dialed, response) {
    (true, :stay) => @connected.push(call)
    (true, :answer) => to_caller.push(:released(:terminal))
    (false, :stay) => to_terminal.push(:released(:caller))
    else => {}
  }

  expect send(peer.name, :respond(call.id, response)) == to_terminal
  expect receive(call.caller.name) == to_caller
  @calls.retain(other => other != call)
}

fn Model.open(self, peer: Peer) {
  if @connected.first_where(call => call.terminal == peer) is some(call) {
    expect send(peer.name, :open(call.id)) == [:opening(call.id)]
    expect receive(call.caller.name) == [:unlock(call.reference)]
  } else {
    id = (@connected + @calls).first()?.id else 1
    expect send(peer.name, :open(id)) == [refused(:not_connected, 0x85)]
  }
}

fn Model.release(edit self, peer: Peer) {
  reply = send(peer.name, :release)
  if @connected.any(call => call.has(peer)) {
    expect reply == [:released(@end_connected(peer) else panic("it's connected"))]
  } else if @calls.find_where(call => call.caller == peer) is some(at) {
    call = @calls.remove(at)
    expect reply == [:outcome(call.reference, :timed_out)]
    expect receive(call.terminal.name) == [:ended(call.id, :timed_out)]
  } else {
    expect reply == [refused(:out_of_turn, 0x07)]
  }
}

// Expects the other side of the peer's connected call, if it has one, to hear that it released.
fn Model.end_connected(edit self, peer: Peer) -> Releaser? {
  call = @connected.remove(try @connected.find_where(each => each.has(peer)))
  (other, releaser) = if call.caller == peer {
    (call.terminal, Releaser.caller)
  } else {
    (call.caller, Releaser.terminal)
  }

  expect receive(other.name) == [:released(releaser)]
  releaser
}

fn Model.disconnect(edit self, peer: Peer) {
  close(peer.name)
  _ = @end_connected(peer)
  for call in @calls {
    if call.caller == peer {
      expect receive(call.terminal.name) == [:ended(call.id, :timed_out)]
    }

    if call.terminal == peer {
      expect receive(call.caller.name) == [:outcome(call.reference, :rejected)]
    }
  }

  @calls.retain(call => call.caller != peer and call.terminal != peer)
  @waiting.retain(other => other != peer)
  @registered.swap_remove(peer)
}

fn Model.let_calls_time_out(edit self) {
  wait(30s)
  for call in @calls {
    expect receive(call.caller.name) == [:outcome(call.reference, :timed_out)]
    expect receive(call.terminal.name) == [:ended(call.id, :timed_out)]
  }

  for call in @connected {
    for peer in [call.caller, call.terminal] { expect receive(peer.name) == [:released(:switch)] }
  }

  @calls.clear()
  @connected.clear()

  // These would soon be closed for their silence.
  for peer in Peer.all {
    if not @registered.has(peer) { close(peer.name) }
  }
}

fn Model.act(edit self, action: Action) {
  match action {
    :call(peer, floor, number, true) if @waiting.has(peer) =>
      @call(peer, setup_from(peer, floor, number), true)
    :register(peer, _)
        | :wait(peer, _)
        | :call(peer, _, _, _)
        | :respond(peer, _)
        | :open(peer)
        | :release(peer) if @is_held(peer) => {}
    :register(peer, floor) => @register(peer, extension_on(floor))
    :wait(peer, floor) => {
      if not @registered.has(peer) { @register(peer, extension_on(floor)) }
      @wait(peer)
    }
    :call(peer, floor, number, is_dialed) => @call(peer, setup_from(peer, floor, number), is_dialed)
    :respond(peer, response) => @respond(peer, response)
    :stay => if @calls.first()?.terminal is some(peer) { @respond(peer, :stay) }
    :open(peer) => @open(peer)
    :release(peer) => @release(peer)
    :disconnect(peer) => @disconnect(peer)
    :let_calls_time_out => @let_calls_time_out()
  }
}

// This also connects each peer that isn't connected.
fn expect_silence() {
  for peer in Peer.all { expect write_bytes(peer.name, [], 10ms).bytes() == [] }
}

// The actions together take less than the ring time and the talk time, so no call times out
// unasked.
test "every peer hears exactly what a plain model says" (actions: [Action; 45]) with scenarios {
  with_switch(talk_time: "30s", () => {
    var model = Model {}
    expect_silence()
    for action in actions {
      model.act(action)
      expect_silence()
    }
  })
}

// A handset that has gone, or has stopped reading, costs its flat one call at most.
import sim
import test_peers { Client, Step }
import server/scenarios { checkpoint, close, send_sigterm, wait }
import ../call { Outcome, Setup }
import ../exchange { is_nothing_left }
import ../main { with_switch }
import ../message { Message }
import ../refusal { Refusal }
import ../session { Peers }
import ./peers {
  Caller, Delay, Parting, Visitor, at_101, call_7, connect, crowd, handset, part, rejecting, run,
  say, scripts, stop_reading, visitor_scripts, visitor_setup,
}
import ./scenes { dial, dial_9, refused, send, send_bytes, wait_at, wait_refusals }
import /test/frames

test "a waiting terminal that closes its sending side has disconnected" with session {
  callees = [at_101(:ignores)]
  var clients = scripts(callees, crowd(1))
  clients[0].steps.push(Step { action: :shutdown, after_ms: 100 })
  run(callees, clients)
  expect Peers.told("callee 0") == [:registered("101"), :waiting]
  expect Peers.told("caller 0") is [:refused(refusal)] and refusal.cause is :not_registered
}

test "whatever a waiting handset has sent, its disconnection and a shutdown are both noticed"
    with scenarios {
  sent = each(
    List<u8>(),
    copy dial_9[..5],
    message.encode(:release),
    frames.blank(0x02, 16, body_size: 4096),
  )
  is_shutdown = each(false, true)
  with_switch(() => {
    wait_at("handset", "101")
    expect send_bytes("handset", sent) == wait_refusals(if sent.size >= 65_536 { 15 } else { 0 })
    if is_shutdown {
      since = checkpoint()
      send_sigterm()
      expect since.exit_codes() == [0] and checkpoint().at - since.at < 4000
    } else {
      close("handset")
      wait(100ms)
      expect send("door", dial(7)) == [refused(:not_registered, 0x84)]
    }
  })
}

test "a handset that sends 100,000 WAITs and disconnects is noticed before the next call"
    with session {
  flood = Step { action: :send(frames.blank(0x02, 100_000)), after_ms: 200 }
  gone = handset([say(:wait), flood, Step { action: :close }])
  callees = [rejecting(:at_once)]
  caller = Caller { calls_102: false, delay: :at_limit, gives_up: none }
  run(callees, [gone] + scripts(callees, [caller]))
  expect Peers.offers().map(((peer, _)) => peer) == ["callee 0"]
}

test "a call that falls to a handset just as it closes goes to the next" with session {
  callees = [at_101(:ignores), at_101(:responds(:busy, :at_once))]
  steps = [connect(100), say(:dial(call_7), 600), Step { action: :shutdown, peer: "callee 0" }]
  var clients = scripts(callees, []) + [Client { name: "door", steps }]
  clients[2].steps[0].after_ms = 300  // So "callee 1" is second in line.
  sim.set_max_delay(20ms)
  simulate(only: [], () => run(callees, clients))
  expect Peers.told("callee 0") == [:registered("101"), :waiting]
  expect Peers.offers().map(((peer, _)) => peer) == ["callee 1"]
  expect Peers.told("door") == [:outcome(7, :busy)]
}

test "a visitor who dials just as the only handset disconnects is told so within a second"
    with session {
  (parting, is_dialed) =
    (each(Parting.disconnects, :closes_sending_side, :resets), each(true, false))
  request = if is_dialed { Message.dial(visitor_setup(0)) } else { :setup(visitor_setup(0)) }
  gone = handset([say(:wait), Step { action: :wake, after_ms: 480 }][..] + part(parting, 0))
  steps = [connect(100), say(request, 400), Step { action: :close, after_ms: 1000 }]
  sim.set_max_delay(20ms)
  simulate(only: [], () => run([], [Client { name: "visitor 0", steps }, gone]))
  not_registered = Message.refused(Refusal { cause: :not_registered, culprit: 0x84 })
  told = Peers.told("visitor 0")
  expect told == [:outcome(2000, :rejected)] or told == [not_registered]
}

test "a waiting terminal that doesn't read its refusals doesn't keep the next from ringing"
    with session {
  callees = List.filled(2, rejecting(:at_once))
  malformed_dials = frames.blank(0x05, 20_000)
  var clients =
    scripts(callees, List.filled(2, Caller { calls_102: false, delay: :soon, gives_up: none }))
  clients[0].steps += [
    Step { action: :limit_reads(0, 1000), after_ms: 100 },
    Step { action: :send(malformed_dials), after_ms: 100 },
  ]
  clients[2].steps[0].after_ms = 150
  run(callees, clients)
  expect Peers.offers().map(((peer, _)) => peer) == ["callee 1"]
}

test "a handset that floods and reads nothing costs one call, and the next rings the second"
    with session {
  flood = frames.blank(each(0x05, 0x02), 100_000)
  callees = [rejecting(:at_once)]
  visitors = [Delay.at_once, Delay.late].map(delay => Visitor {
    delay,
    patience: :at_once,
    parting: :lingers,
  })

  stuck = handset([say(:wait), stop_reading, Step { action: :send(flood), after_ms: 200 }])
  run(callees, [stuck] + scripts(callees, []) + visitor_scripts(visitors))
  expect Peers.told("visitor 0") == [:outcome(2000, :timed_out)]
  expect Peers.told("visitor 1") == [:outcome(2001, :rejected)]
}

test "a handset that reads again is sent the call that fell to it, and may still answer in time"
    with session {
  (stuck_for, outcome) = each((1000, Outcome.answered), (3000, Outcome.timed_out))
  callees = [at_101(:responds(:answer, :at_once))]
  var clients = scripts(callees, crowd(1))
  clients[0].steps += [
    stop_reading,
    Step { action: :send(frames.blank(0x05, 8000)), after_ms: 100 },
    Step { action: :limit_reads(100_000, 10), after_ms: stuck_for },
  ]
  run(callees, clients)
  expect Peers.told("caller 0") == [:outcome(1000, outcome)]

  told = Peers.told("callee 0")
  expect told.count(each => each is :refused(refusal) and refusal.cause is :missing_element) == 8000
  expect told.filter(each => each is not :refused(_))[1..]
      is [:waiting, :offer(_), :ended(2, its_outcome), :waiting]
    and its_outcome == outcome
}

test "a handset that never reads again costs one call, and is cut off after a minute" with session {
  flood = Step { action: :send(frames.blank(0x05, 100_000)), after_ms: 100 }
  stuck = handset([say(:wait), Step { ..stop_reading, after_ms: 80 }, flood])
  dialing = Message.dial(call_7)
  steps = [connect(200), say(dialing, 500), say(dialing, 49_500), say(dialing, 20_000)]
  run([], [stuck, Client { name: "door", steps }], ring_time: 5s, duration: 75s)
  expect Peers.told("handset") == [:registered("101"), :waiting]
  expect Peers.told("door")
    == [:outcome(7, :timed_out), :outcome(7, :busy), refused(:not_registered, 0x84)]
}

table Stray  | code: u8 {
  wait       | 0x02
  release    | 0x07
  unknown    | 0x70
  empty_dial | 0x05
}

// The refusals of `many` are more than the network holds, and `too_many` are over 64 KB themselves.
table Amount | count: Size {
  zero       | 0
  one        | 1
  many       | 8_000
  too_many   | 22_000
}

fn stray_frames(bursts: [(Stray, Amount)]) -> List<u8> {
  bursts.flat_map(((stray, amount)) => frames.blank(stray.code, amount.count))
}

test "whatever a handset sent before it stopped reading or went, it costs one call at most" (
  refused_first: Amount,
  bursts: [(Stray, Amount); 2],
  is_dialing: Bool,
  parting: Parting,
  is_patient: [Bool; 3],
) with session {
  var sent = stray_frames([(:unknown, refused_first)]) + message.encode(:wait)
  sent += stray_frames(bursts)
  if is_dialing {
    sent += message.encode(:dial(Setup { ..visitor_setup(9), called: "555" }))
  }

  stuck = handset([stop_reading, Step { action: :send(sent) }][..] + part(parting, 200))

  // Each visitor calls once the one before has been told an outcome, or has given up.
  callees = List.filled(3, rejecting(:at_once))
  var visitors = visitor_scripts(is_patient.map(waits => Visitor {
    delay: :at_once,
    patience: :soon,
    parting: if waits { :lingers } else { :releases },
  }))

  for index, edit visitor in visitors { visitor.steps[1].after_ms += 2500 * index }

  run(callees, [stuck] + scripts(callees, []) + visitors)
  expect Peers.offers().size >= visitors.size - 1
  expect is_nothing_left()
}

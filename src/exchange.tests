// Scripted callers and terminals use the switch at the same time, over a simulated network.
import sim
import test_peers { Client, Step }
import ./message { Message }
import ./refusal { Refusal }
import ./session { Peers }
import ./tests/peers {
  Callee, Caller, Delay, Habit, Parting, Visitor, at_101, call_7, check_call, connect, crowd,
  dial_102, handset, index_of, part, rejecting, run, say, scripts, stop_reading, visitor_scripts,
  visitor_setup,
}
import /test/frames

with session

// Whether the exchange has forgotten every terminal and every call.
pub fn is_nothing_left() -> Bool { Exchange.lines.is_empty() and Exchange.talks.is_empty() }

// Returns what a terminal was told from an offer until its next, without the replies about no call.
fn told_during(peer: Str, offer: Offer) -> List<Message> {
  told = Peers.told(peer)
  rest = told[(told.find(:offer(offer)) else panic("it rang there")) + 1..]
  rest[..rest.find_where(each => each is :offer(_)) else rest.size].filter(
    each => each is not :waiting | :refused(_)
  )
}

// Returns how many of `told` are `repeated`, and the releaser. Nothing else may come among them.
fn count_until_released(told: [Message], repeated: Message) -> (Int, Releaser?) {
  releaser: Releaser? = if told.last() is some(:released(by)) { by } else { none }
  count = told.size - (if releaser is none { 0 } else { 1 })
  expect told[..count].all(each => each == repeated)
  (count, releaser)
}

// Checks a visit from both sides. Unless `is_network_sound`, either side may have been cut off.
fn check_visit(callees: [Callee], index: Int, visitor: Visitor, is_network_sound: Bool) {
  setup = visitor_setup(index)
  var told = Peers.told("visitor {index}")
  if told.last() is some(:refused(refusal)) and refusal.cause is :out_of_turn {
    expect visitor.parting is :releases
    _ = told.pop()
  }

  is_door_listening = is_network_sound and visitor.parting is not :disconnects | :resets
  if is_door_listening { expect not told.is_empty() }
  if told.first() != :outcome(setup.reference, :answered) {
    expect told is [] | [:outcome(_, _)] | [:refused(_)]
    return
  }

  (unlocks, releaser) = count_until_released(told[1..], :unlock(setup.reference))
  if is_door_listening { expect releaser is not none }

  (peer, offer) = Peers.offers().first_where(((_, offer)) => offer.calling == setup.calling)
    else panic("a call was answered that rang nowhere")
  habit = callees[index_of(peer)].habit
  expect unlocks <= if habit is :lets_in(_, _, _) { 2 } else { 0 }

  its_told = told_during(peer, offer)
  if habit is :responds(:answer, _) {
    expect its_told is [] | [:ended(_, :answered)] and releaser is none | some(:terminal)
    return
  }

  is_terminal_listening = is_network_sound and habit is not :lets_in(_, _, :disconnects | :resets)
  if its_told.is_empty() and not is_terminal_listening { return }
  expect its_told.first() == :ended(offer.id, :answered)
  (openings, its_releaser) = count_until_released(its_told[1..], :opening(offer.id))
  if is_terminal_listening { expect its_releaser is not none }
  if releaser is not none { expect unlocks >= openings }
  if its_releaser is not none { expect unlocks <= openings }
  if releaser is not none and its_releaser is not none { expect releaser == its_releaser }
}

test "whatever the peers do, both sides of a visit agree, and nothing is left behind" (
  habits: [Habit; 2],
  host: (Delay, Delay, Parting),
  visitors: [Visitor; 4],
  caller: Caller,
) {
  callees = ([Habit.lets_in(host.0, host.1, host.2)] + habits[..]).map(habit => at_101(habit))

  run(callees, scripts(callees, [caller]) + visitor_scripts(visitors))
  for index, visitor in visitors { check_visit(callees, index, visitor, true) }

  expect Peers.told("caller 0").size == 1
  check_call(callees, 0, caller)
  expect is_nothing_left()
}

// In these, a RELEASE meets an answer, an OPEN, another RELEASE or the talk time's end.
const racing_visits: List<(Habit, Delay)> = [
  (:lets_in(:soon, :soon, :lingers), :soon),
  (:responds(:answer, :soon), :soon),
  (:responds(:reject, :soon), :soon),
  (:lets_in(:at_once, :soon, :releases), :soon),
  (:lets_in(:at_once, :at_limit, :closes_sending_side), :at_limit),
]

test "in whatever order a race is settled, both sides of a visit agree" {
  (habit, patience) = each(racing_visits)
  callees = [at_101(habit)]
  visitor = Visitor { delay: :at_once, patience, parting: :releases }
  sim.set_max_delay(20ms)
  simulate(only: [], () => run(callees, scripts(callees, []) + visitor_scripts([visitor])))
  check_visit(callees, 0, visitor, true)
}

test "whatever fails, no door is unlocked unasked, and no call has two releasers" {
  callees =
    [Parting.releases, Parting.lingers].map(parting => at_101(:lets_in(:at_once, :soon, parting)))

  visitors = List.filled(2, Visitor { delay: :at_once, patience: :soon, parting: :releases })
  simulate(() => run(callees, scripts(callees, []) + visitor_scripts(visitors)))
  for index, visitor in visitors { check_visit(callees, index, visitor, false) }

  expect is_nothing_left()
}

test "a waiting terminal that closes its sending side has disconnected" {
  callees = [at_101(:ignores)]
  var clients = scripts(callees, crowd(1))
  clients[0].steps.push(Step { action: :shutdown, after_ms: 100 })
  run(callees, clients)
  expect Peers.told("callee 0") == [:registered("101"), :waiting]
  expect Peers.told("caller 0") is [:refused(refusal)] and refusal.cause is :not_registered
}

// Each terminal dials 101 once, at the same moment as a caller that has the same delay.
fn dialing_scripts(delays: [Delay]) -> List<Client> {
  List.filled_by(delays.size, index => {
    setup = Setup { reference: 9, calling: "4{index}", called: "101" }
    Client { name: "callee {index}", steps: [say(:dial(setup), 600 + delays[index].ms)] }
  })
}

// Checks that a terminal only rang while it waited, and that its DIAL was only refused as it rang.
// Returns the replies to that DIAL.
fn check_dialing_terminal(index: Int) -> List<Message> {
  var is_waiting = false, is_ringing = false, replies = List<Message>()
  for incoming in Peers.told("callee {index}") {
    match incoming {
      :waiting => is_waiting = true
      :offer(offer) => {
        expect is_waiting and offer.calling != "4{index}"
        is_waiting = false
        is_ringing = true
      }
      :ended(_, _) => is_ringing = false
      :outcome(_, _) => {
        is_waiting = false
        replies.push(incoming)
      }
      :refused(refusal) if refusal.culprit == 0x05 => {
        expect is_ringing and refusal.cause is :out_of_turn
        replies.push(incoming)
      }
      else => {}
    }
  }

  replies
}

// Every terminal rejects in good time, so a timeout would be a call that rang for nobody.
fn check_crossing_calls(callees: [Callee], callers: [Caller]) {
  for index in 0..callees.size {
    expect check_dialing_terminal(index) is [:outcome(9, :rejected | :busy)] | [:refused(_)]
  }

  for index, caller in callers {
    expect Peers.told("caller {index}") is [:outcome(_, :rejected | :busy)]
    check_call(callees, index, caller)
  }

  expect is_nothing_left()
}

test "in whatever order DIALs and calls cross, each is served or rings, and none is stranded" {
  count = each(1, 2, 3)
  (callees, callers) = (List.filled(count, rejecting(:soon)), crowd(each(1, 2)))
  clients = scripts(callees, callers) + dialing_scripts(List.filled(count, Delay.at_once))
  sim.set_max_delay(20ms)
  simulate(only: [], () => run(callees, clients))
  check_crossing_calls(callees, callers)
}

test "whenever terminals dial and are called, each call is served or rings" (
  terminals: [(Bool, Delay); 4],
  delays: [Delay; 4],
) {
  callees = terminals.map(((is_quick, _)) => rejecting(if is_quick { :at_once } else { :soon }))
  callers = delays.map(delay => Caller { calls_102: false, delay, gives_up: none })
  run(callees, scripts(callees, callers) + dialing_scripts(terminals.map(each => each.1)))
  check_crossing_calls(callees, callers)
}

test "whatever fails, a terminal that has dialed isn't rung until it waits again" {
  (callees, callers) = (List.filled(2, rejecting(:at_once)), crowd(1))
  clients = scripts(callees, callers) + dialing_scripts([:at_once, :soon])
  simulate(() => run(callees, clients))
  for index in 0..2 { expect check_dialing_terminal(index).size <= 1 }

  expect is_nothing_left()
}

test "a waiting terminal that dials and closes its sending side gets its outcome" {
  callees = List.filled(2, at_101(:ignores))
  var dialing = dialing_scripts([:at_once])
  dialing[0].steps.push(Step { action: :shutdown })
  run(callees, scripts(callees, []) + dialing)
  expect Peers.told("callee 0") == [:registered("101"), :waiting, :outcome(9, :timed_out)]
}

test "a waiting terminal that doesn't read its refusals doesn't keep the next from ringing" {
  callees = List.filled(2, rejecting(:at_once))
  malformed_dials = frames.blank(0x05, 20_000)
  var clients =
    scripts(callees, List.filled(2, Caller { calls_102: false, delay: :soon, gives_up: none }))
  clients[0].steps += [
    Step { action: :limit_reads(0, 1000), after_ms: 100 },
    Step { action: :send(malformed_dials), after_ms: 100 },
  ]
  clients[2].steps[0].after_ms = 150
  run(callees, clients)
  expect Peers.offers().map(((peer, _)) => peer) == ["callee 1"]
}

test "a handset that floods and reads nothing costs one call, and the next rings the second" {
  flood = frames.blank(each(0x05, 0x02), 100_000)
  callees = [rejecting(:at_once)]
  visitors = [Delay.at_once, Delay.late].map(delay => Visitor {
    delay,
    patience: :at_once,
    parting: :lingers,
  })

  stuck = handset([say(:wait), stop_reading, Step { action: :send(flood), after_ms: 200 }])
  run(callees, [stuck] + scripts(callees, []) + visitor_scripts(visitors))
  expect Peers.told("visitor 0") == [:outcome(2000, :timed_out)]
  expect Peers.told("visitor 1") == [:outcome(2001, :rejected)]
}

test "a handset that reads again is sent the call that fell to it, and may still answer in time" {
  (stuck_for, outcome) = each((1000, Outcome.answered), (3000, Outcome.timed_out))
  callees = [at_101(:responds(:answer, :at_once))]
  var clients = scripts(callees, crowd(1))
  clients[0].steps += [
    stop_reading,
    Step { action: :send(frames.blank(0x05, 8000)), after_ms: 100 },
    Step { action: :limit_reads(100_000, 10), after_ms: stuck_for },
  ]
  run(callees, clients)
  expect Peers.told("caller 0") == [:outcome(1000, outcome)]

  told = Peers.told("callee 0")
  expect told.count(each => each is :refused(refusal) and refusal.cause is :missing_element) == 8000
  expect told.filter(each => each is not :refused(_))[1..]
      is [:waiting, :offer(_), :ended(2, its_outcome), :waiting]
    and its_outcome == outcome
}

table Stray  | code: u8 {
  wait       | 0x02
  release    | 0x07
  unknown    | 0x70
  empty_dial | 0x05
}

// The refusals of `many` are more than the network holds, and `too_many` are over 64 KB themselves.
table Amount | count: Size {
  zero       | 0
  one        | 1
  many       | 8_000
  too_many   | 22_000
}

fn stray_frames(bursts: [(Stray, Amount)]) -> List<u8> {
  bursts.flat_map(((stray, amount)) => frames.blank(stray.code, amount.count))
}

test "whatever a handset sent before it stopped reading or went, it costs one call at most" (
  refused_first: Amount,
  bursts: [(Stray, Amount); 2],
  is_dialing: Bool,
  parting: Parting,
  is_patient: [Bool; 3],
) {
  var sent = stray_frames([(:unknown, refused_first)]) + message.encode(:wait)
  sent += stray_frames(bursts)
  if is_dialing {
    sent += message.encode(:dial(Setup { ..visitor_setup(9), called: "555" }))
  }

  stuck = handset([stop_reading, Step { action: :send(sent) }][..] + part(parting, 200))

  // Each visitor calls once the one before has been told an outcome, or has given up.
  callees = List.filled(3, rejecting(:at_once))
  var visitors = visitor_scripts(is_patient.map(waits => Visitor {
    delay: :at_once,
    patience: :soon,
    parting: if waits { :lingers } else { :releases },
  }))

  for index, edit visitor in visitors { visitor.steps[1].after_ms += 2500 * index }

  run(callees, [stuck] + scripts(callees, []) + visitors)
  expect Peers.offers().size >= visitors.size - 1
  expect is_nothing_left()
}

test "a handset that sends 100,000 WAITs and disconnects is noticed before the next call" {
  flood = Step { action: :send(frames.blank(0x02, 100_000)), after_ms: 200 }
  gone = handset([say(:wait), flood, Step { action: :close }])
  callees = [rejecting(:at_once)]
  caller = Caller { calls_102: false, delay: :at_limit, gives_up: none }
  run(callees, [gone] + scripts(callees, [caller]))
  expect Peers.offers().map(((peer, _)) => peer) == ["callee 0"]
}

test "a DIAL that comes with a half-close is served, even behind a stray RELEASE" {
  callees = [Callee { is_at_102: true, habit: :ignores }]
  leaving =
    handset([say(:wait), say(:release, 200), say(dial_102, 1000), Step { action: :shutdown }])
  run(callees, [leaving] + scripts(callees, []))
  expect Peers.told("handset")[2..] is [:refused(refusal), :outcome(9, :timed_out)]
    and refusal.cause is :out_of_turn
    and refusal.culprit == 0x07
}

test "of what came with a waiting handset's close, each DIAL is served, but no SETUP rings" {
  callees = [Callee { is_at_102: true, habit: :ignores }]
  setup = Setup { reference: 8, calling: "101", called: "101" }
  last_words = [Message.dial(setup), :dial(setup), :setup(Setup { ..setup, called: "102" })]
  leaving = handset([
    say(:wait),
    say(:release, 200),
    Step { action: :send(frames.of(last_words)), after_ms: 1000 },
    Step { action: :shutdown },
  ])
  run(callees, [leaving] + scripts(callees, []))
  expect Peers.told("handset")[2..] is [:refused(_), :outcome(8, :busy), :outcome(8, :busy)]
  expect Peers.offers().is_empty()
}

type Sequel = stays | dials | dials_and_closes | closes

test "however much a waiting handset has sent, its DIAL or its close is noticed at once" (
  blocks: u8,
  short_by: u8,
  is_slow: Bool,
  sequel: Sequel,
) {
  // Every 16 of these make 64 KB, so they often end just short of that, or of a multiple.
  var sizes = List.filled(8 * (blocks % 7) + 1 - blocks / 7 % 2, 4096)
  if edit sizes.last() is some(size) { size -= short_by % 20 }

  // By the rule, the whole messages among 65,536 bytes with no reply are refused.
  var refused_count = 0
  while sizes[refused_count..].sum() >= 65_536 { refused_count += 16 }

  pause = if is_slow { 12_000 } else { 0 }
  unknown = sizes.flat_map(size => frames.blank(0x70, body_size: u16(size - 3)))
  strays = Step { action: :send(unknown), after_ms: 200 }
  var steps = [say(:wait), strays][..] + [Step { action: :wake, after_ms: pause }]
  if sequel is :dials | :dials_and_closes { steps.push(say(dial_102)) }
  if sequel is :dials_and_closes | :closes { steps.push(Step { action: :shutdown }) }

  callees = [rejecting(:at_once), Callee { is_at_102: true, habit: :ignores }]
  var clients = [handset(steps)] + scripts(callees, crowd(1))
  edit caller = clients.last() else panic("there's a caller")
  caller.steps[0].after_ms += pause
  run(callees, clients)

  refusal = Message.refused(Refusal { cause: :unknown_message, culprit: 0x70 })
  told = Peers.told("handset")[2..]
  match sequel {
    :stays => expect told.find_where(each => each is :offer(_)) == refused_count
      and told.count(each => each == refusal) == sizes.size
    :closes => expect told == List.filled(refused_count, refusal)
    :dials | :dials_and_closes =>
      expect told == List.filled(sizes.size, refusal) + [:outcome(9, :timed_out)]
  }

  expect Peers.told("caller 0")
    == [:outcome(1000, if sequel is :stays { :timed_out } else { :rejected })]
  expect Peers.told("callee 0").any(each => each is :offer(_)) == (sequel is not :stays)
}

test "a visitor who dials just as the only handset disconnects is told so within a second" {
  (parting, is_dialed) =
    (each(Parting.disconnects, :closes_sending_side, :resets), each(true, false))
  request = if is_dialed { Message.dial(visitor_setup(0)) } else { :setup(visitor_setup(0)) }
  gone = handset([say(:wait), Step { action: :wake, after_ms: 480 }][..] + part(parting, 0))
  steps = [connect(100), say(request, 400), Step { action: :close, after_ms: 1000 }]
  sim.set_max_delay(20ms)
  simulate(only: [], () => run([], [Client { name: "visitor 0", steps }, gone]))
  not_registered = Message.refused(Refusal { cause: :not_registered, culprit: 0x84 })
  told = Peers.told("visitor 0")
  expect told == [:outcome(2000, :rejected)] or told == [not_registered]
}

test "an offer that a terminal was due to take goes at once to the next, if that one leaves" {
  terminals = List.filled_by(2, _ => Exchange.register("101"))
  for terminal in terminals { Exchange.start_waiting("101", terminal) }

  stays_registered = each(false, true)
  started = Clock.monotonic()
  (was_woken, _) = tasks.all(
    () => turn_of("101", terminals[1])
      .wait_until(1s, () => { Exchange.is_due_to_ring("101", terminals[1]) }),
    () => {
      _ = tasks.sleep(10ms)
      _ = Exchange.place(call_7, false)
      _ = tasks.sleep(10ms)
      if stays_registered {
        Exchange.stop_waiting("101", terminals[0])
      } else {
        Exchange.leave("101", terminals[0])
      }
    },
  )
  expect was_woken and Clock.monotonic() - started == 20ms
}

// Its session also looks every half second, which would hide a wake that was missed.
test "a caller is woken at once if the only terminal goes before its offer rings" {
  terminal = Exchange.register("101")
  Exchange.start_waiting("101", terminal)
  id = Exchange.place(call_7, false)

  stays_registered = each(false, true)
  started = Clock.monotonic()
  (was_woken, _) = tasks.all(
    () => news_of("101", id).wait_until(1s, () => has_ended("101", id)),
    () => {
      _ = tasks.sleep(10ms)
      if stays_registered {
        Exchange.stop_waiting("101", terminal)
      } else {
        Exchange.leave("101", terminal)
      }
    },
  )
  expect was_woken and Clock.monotonic() - started == 10ms
  expect Exchange.collect("101", id) == :rejected
}

test "an extension whose last terminal has left isn't registered, even while it holds an offer" {
  var lines = new()
  terminal = lines.register("101")
  lines.start_waiting("101", terminal)
  id = lines.place(call_7, false)
  has_rung = each(false, true)
  if has_rung { expect lines.take_offer("101", terminal)?.id == id }

  lines.leave("101", terminal)
  expect lines.place(call_7, false) fails :not_registered
  expect lines.collect("101", id) == :rejected
  expect lines.lines.is_empty()
}

// Its claims would also hold if it noted nothing.
test "a followed call notes what each side is told" {
  var lines = new()
  terminal = lines.register("101")
  lines.start_waiting("101", terminal)
  var call = FollowedCall(lines, call_7, false)
  (answer, collect) =
    (Operation.respond("101", terminal, call.id, :answer), Operation.collect("101", call.id))
  (first, second, outcome) = each(
    (answer, collect, Outcome.answered),
    (collect, answer, Outcome.timed_out),
    (collect, Operation.stage("101", call.id), Outcome.timed_out),
  )
  for operation in [Operation.take_offer("101", terminal), first, second] { call.apply(operation) }

  expect call.rang_at == [terminal]
  expect call.caller_told == [outcome] and call.terminal_told == outcome
}

test "a followed call notes its openings, its unlocks and its releaser" {
  var lines = new()
  terminal = lines.register("101")
  lines.start_waiting("101", terminal)
  var call = FollowedCall(lines, call_7, true)
  open = Operation.open("101", terminal, call.id)
  operations: List<Operation> = [
    :take_offer("101", terminal),
    :respond("101", terminal, call.id, :stay),
    open,
    open,
    :release("101", call.id, :switch),
    open,
    :status("101", call.id, :terminal),
    :hang_up("101", call.id, :terminal),
    :collect("101", call.id),
    :status("101", call.id, :caller),
  ]
  for operation in operations { call.apply(operation) }

  expect call.opening_count == 2 and call.unlock_count == 2
  expect call.caller.released_by == :switch and call.terminal.released_by == :switch
}

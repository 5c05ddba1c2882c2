// Scripted callers and terminals use the switch at the same time, over a simulated network.
import sim
import test_peers { Client, Step }
import ./message { Message }
import ./refusal { Refusal }
import ./session { Peers }
import ./tests/peers {
  Callee, Caller, Delay, at_101, call_7, check_call, crowd, dial_102, handset, rejecting, run, say,
  scripts,
}
import /test/frames

with session

// Whether the exchange has forgotten every terminal and every call.
pub fn is_nothing_left() -> Bool { Exchange.lines.is_empty() and Exchange.talks.is_empty() }

// Each terminal dials 101 once, at the same moment as a caller that has the same delay.
fn dialing_scripts(delays: [Delay]) -> List<Client> {
  List.filled_by(delays.size, index => {
    setup = Setup { reference: 9, calling: "4{index}", called: "101" }
    Client { name: "callee {index}", steps: [say(:dial(setup), 600 + delays[index].ms)] }
  })
}

// Checks that a terminal only rang while it waited, and that its DIAL was only refused as it rang.
// Returns the replies to that DIAL.
fn check_dialing_terminal(index: Int) -> List<Message> {
  var is_waiting = false, is_ringing = false, replies = List<Message>()
  for incoming in Peers.told("callee {index}") {
    match incoming {
      :waiting => is_waiting = true
      :offer(offer) => {
        expect is_waiting and offer.calling != "4{index}"
        is_waiting = false
        is_ringing = true
      }
      :ended(_, _) => is_ringing = false
      :outcome(_, _) => {
        is_waiting = false
        replies.push(incoming)
      }
      :refused(refusal) if refusal.culprit == 0x05 => {
        expect is_ringing and refusal.cause is :out_of_turn
        replies.push(incoming)
      }
      else => {}
    }
  }

  replies
}

// Every terminal rejects in good time, so a timeout would be a call that rang for nobody.
fn check_crossing_calls(callees: [Callee], callers: [Caller]) {
  for index in 0..callees.size {
    expect check_dialing_terminal(index) is [:outcome(9, :rejected | :busy)] | [:refused(_)]
  }

  for index, caller in callers {
    expect Peers.told("caller {index}") is [:outcome(_, :rejected | :busy)]
    check_call(callees, index, caller)
  }

  expect is_nothing_left()
}

test "in whatever order DIALs and calls cross, each is served or rings, and none is stranded" {
  count = each(1, 2, 3)
  (callees, callers) = (List.filled(count, rejecting(:soon)), crowd(each(1, 2)))
  clients = scripts(callees, callers) + dialing_scripts(List.filled(count, Delay.at_once))
  sim.set_max_delay(20ms)
  simulate(only: [], () => run(callees, clients))
  check_crossing_calls(callees, callers)
}

test "whenever terminals dial and are called, each call is served or rings" (
  terminals: [(Bool, Delay); 4],
  delays: [Delay; 4],
) {
  callees = terminals.map(((is_quick, _)) => rejecting(if is_quick { :at_once } else { :soon }))
  callers = delays.map(delay => Caller { calls_102: false, delay, gives_up: none })
  run(callees, scripts(callees, callers) + dialing_scripts(terminals.map(each => each.1)))
  check_crossing_calls(callees, callers)
}

test "whatever fails, a terminal that has dialed isn't rung until it waits again" {
  (callees, callers) = (List.filled(2, rejecting(:at_once)), crowd(1))
  clients = scripts(callees, callers) + dialing_scripts([:at_once, :soon])
  simulate(() => run(callees, clients))
  for index in 0..2 { expect check_dialing_terminal(index).size <= 1 }

  expect is_nothing_left()
}

test "a waiting terminal that dials and closes its sending side gets its outcome" {
  callees = List.filled(2, at_101(:ignores))
  var dialing = dialing_scripts([:at_once])
  dialing[0].steps.push(Step { action: :shutdown })
  run(callees, scripts(callees, []) + dialing)
  expect Peers.told("callee 0") == [:registered("101"), :waiting, :outcome(9, :timed_out)]
}

test "a DIAL that comes with a half-close is served, even behind a stray RELEASE" {
  callees = [Callee { is_at_102: true, habit: :ignores }]
  leaving =
    handset([say(:wait), say(:release, 200), say(dial_102, 1000), Step { action: :shutdown }])
  run(callees, [leaving] + scripts(callees, []))
  expect Peers.told("handset")[2..] is [:refused(refusal), :outcome(9, :timed_out)]
    and refusal.cause is :out_of_turn
    and refusal.culprit == 0x07
}

test "of what came with a waiting handset's close, each DIAL is served, but no SETUP rings" {
  callees = [Callee { is_at_102: true, habit: :ignores }]
  setup = Setup { reference: 8, calling: "101", called: "101" }
  last_words = [Message.dial(setup), :dial(setup), :setup(Setup { ..setup, called: "102" })]
  leaving = handset([
    say(:wait),
    say(:release, 200),
    Step { action: :send(frames.of(last_words)), after_ms: 1000 },
    Step { action: :shutdown },
  ])
  run(callees, [leaving] + scripts(callees, []))
  expect Peers.told("handset")[2..] is [:refused(_), :outcome(8, :busy), :outcome(8, :busy)]
  expect Peers.offers().is_empty()
}

type Sequel = stays | dials | dials_and_closes | closes

test "however much a waiting handset has sent, its DIAL or its close is noticed at once" (
  blocks: u8,
  short_by: u8,
  is_slow: Bool,
  sequel: Sequel,
) {
  // Every 16 of these make 64 KB, so they often end just short of that, or of a multiple.
  var sizes = List.filled(8 * (blocks % 7) + 1 - blocks / 7 % 2, 4096)
  if edit sizes.last() is some(size) { size -= short_by % 20 }

  // By the rule, the whole messages among 65,536 bytes with no reply are refused.
  var refused_count = 0
  while sizes[refused_count..].sum() >= 65_536 { refused_count += 16 }

  pause = if is_slow { 12_000 } else { 0 }
  unknown = sizes.flat_map(size => frames.blank(0x70, body_size: u16(size - 3)))
  strays = Step { action: :send(unknown), after_ms: 200 }
  var steps = [say(:wait), strays][..] + [Step { action: :wake, after_ms: pause }]
  if sequel is :dials | :dials_and_closes { steps.push(say(dial_102)) }
  if sequel is :dials_and_closes | :closes { steps.push(Step { action: :shutdown }) }

  callees = [rejecting(:at_once), Callee { is_at_102: true, habit: :ignores }]
  var clients = [handset(steps)] + scripts(callees, crowd(1))
  edit caller = clients.last() else panic("there's a caller")
  caller.steps[0].after_ms += pause
  run(callees, clients)

  refusal = Message.refused(Refusal { cause: :unknown_message, culprit: 0x70 })
  told = Peers.told("handset")[2..]
  match sequel {
    :stays => expect told.find_where(each => each is :offer(_)) == refused_count
      and told.count(each => each == refusal) == sizes.size
    :closes => expect told == List.filled(refused_count, refusal)
    :dials | :dials_and_closes =>
      expect told == List.filled(sizes.size, refusal) + [:outcome(9, :timed_out)]
  }

  expect Peers.told("caller 0")
    == [:outcome(1000, if sequel is :stays { :timed_out } else { :rejected })]
  expect Peers.told("callee 0").any(each => each is :offer(_)) == (sequel is not :stays)
}

test "an offer that a terminal was due to take goes at once to the next, if that one leaves" {
  terminals = List.filled_by(2, _ => Exchange.register("101"))
  for terminal in terminals { Exchange.start_waiting("101", terminal) }

  stays_registered = each(false, true)
  started = Clock.monotonic()
  (was_woken, _) = tasks.all(
    () => turn_of("101", terminals[1])
      .wait_until(1s, () => { Exchange.is_due_to_ring("101", terminals[1]) }),
    () => {
      _ = tasks.sleep(10ms)
      _ = Exchange.place(call_7, false)
      _ = tasks.sleep(10ms)
      if stays_registered {
        Exchange.stop_waiting("101", terminals[0])
      } else {
        Exchange.leave("101", terminals[0])
      }
    },
  )
  expect was_woken and Clock.monotonic() - started == 20ms
}

// Its session also looks every half second, which would hide a wake that was missed.
test "a caller is woken at once if the only terminal goes before its offer rings" {
  terminal = Exchange.register("101")
  Exchange.start_waiting("101", terminal)
  id = Exchange.place(call_7, false)

  stays_registered = each(false, true)
  started = Clock.monotonic()
  (was_woken, _) = tasks.all(
    () => news_of("101", id).wait_until(1s, () => has_ended("101", id)),
    () => {
      _ = tasks.sleep(10ms)
      if stays_registered {
        Exchange.stop_waiting("101", terminal)
      } else {
        Exchange.leave("101", terminal)
      }
    },
  )
  expect was_woken and Clock.monotonic() - started == 10ms
  expect Exchange.collect("101", id) == :rejected
}

test "an extension whose last terminal has left isn't registered, even while it holds an offer" {
  var lines = new()
  terminal = lines.register("101")
  lines.start_waiting("101", terminal)
  id = lines.place(call_7, false)
  has_rung = each(false, true)
  if has_rung { expect lines.take_offer("101", terminal)?.id == id }

  lines.leave("101", terminal)
  expect lines.place(call_7, false) fails :not_registered
  expect lines.collect("101", id) == :rejected
  expect lines.lines.is_empty()
}

// Its claims would also hold if it noted nothing.
test "a followed call notes what each side is told" {
  var lines = new()
  terminal = lines.register("101")
  lines.start_waiting("101", terminal)
  var call = FollowedCall(lines, call_7, false)
  (answer, collect) =
    (Operation.respond("101", terminal, call.id, :answer), Operation.collect("101", call.id))
  (first, second, outcome) = each(
    (answer, collect, Outcome.answered),
    (collect, answer, Outcome.timed_out),
    (collect, Operation.stage("101", call.id), Outcome.timed_out),
  )
  for operation in [Operation.take_offer("101", terminal), first, second] { call.apply(operation) }

  expect call.rang_at == [terminal]
  expect call.caller_told == [outcome] and call.terminal_told == outcome
}

test "a followed call notes its openings, its unlocks and its releaser" {
  var lines = new()
  terminal = lines.register("101")
  lines.start_waiting("101", terminal)
  var call = FollowedCall(lines, call_7, true)
  open = Operation.open("101", terminal, call.id)
  operations: List<Operation> = [
    :take_offer("101", terminal),
    :respond("101", terminal, call.id, :stay),
    open,
    open,
    :release("101", call.id, :switch),
    open,
    :status("101", call.id, :terminal),
    :hang_up("101", call.id, :terminal),
    :collect("101", call.id),
    :status("101", call.id, :caller),
  ]
  for operation in operations { call.apply(operation) }

  expect call.opening_count == 2 and call.unlock_count == 2
  expect call.caller.released_by == :switch and call.terminal.released_by == :switch
}

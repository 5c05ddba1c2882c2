// Scripted callers and terminals use the switch at the same time, over a simulated network.
import test_peers { Step }
import ./message { Message }
import ./refusal { Refusal }
import ./session { Peers }
import ./tests/peers { Callee, call_7, crowd, dial_102, handset, rejecting, run, say, scripts }
import /test/frames

with session

// Whether the exchange has forgotten every terminal and every call.
pub fn is_nothing_left() -> Bool { Exchange.lines.is_empty() and Exchange.talks.is_empty() }

type Sequel = stays | dials | dials_and_closes | closes

test "however much a waiting handset has sent, its DIAL or its close is noticed at once" (
  blocks: u8,
  short_by: u8,
  is_slow: Bool,
  sequel: Sequel,
) {
  // Every 16 of these make 64 KB, so they often end just short of that, or of a multiple.
  var sizes = List.filled(8 * (blocks % 7) + 1 - blocks / 7 % 2, 4096)
  if edit sizes.last() is some(size) { size -= short_by % 20 }

  // By the rule, the whole messages among 65,536 bytes with no reply are refused.
  var refused_count = 0
  while sizes[refused_count..].sum() >= 65_536 { refused_count += 16 }

  pause = if is_slow { 12_000 } else { 0 }
  unknown = sizes.flat_map(size => frames.blank(0x70, body_size: u16(size - 3)))
  strays = Step { action: :send(unknown), after_ms: 200 }
  var steps = [say(:wait), strays][..] + [Step { action: :wake, after_ms: pause }]
  if sequel is :dials | :dials_and_closes { steps.push(say(dial_102)) }
  if sequel is :dials_and_closes | :closes { steps.push(Step { action: :shutdown }) }

  callees = [rejecting(:at_once), Callee { is_at_102: true, habit: :ignores }]
  var clients = [handset(steps)] + scripts(callees, crowd(1))
  edit caller = clients.last() else panic("there's a caller")
  caller.steps[0].after_ms += pause
  run(callees, clients)

  refusal = Message.refused(Refusal { cause: :unknown_message, culprit: 0x70 })
  told = Peers.told("handset")[2..]
  match sequel {
    :stays => expect told.find_where(each => each is :offer(_)) == refused_count
      and told.count(each => each == refusal) == sizes.size
    :closes => expect told == List.filled(refused_count, refusal)
    :dials | :dials_and_closes =>
      expect told == List.filled(sizes.size, refusal) + [:outcome(9, :timed_out)]
  }

  expect Peers.told("caller 0")
    == [:outcome(1000, if sequel is :stays { :timed_out } else { :rejected })]
  expect Peers.told("callee 0").any(each => each is :offer(_)) == (sequel is not :stays)
}

test "an offer that a terminal was due to take goes at once to the next, if that one leaves" {
  terminals = List.filled_by(2, _ => Exchange.register("101"))
  for terminal in terminals { Exchange.start_waiting("101", terminal) }

  stays_registered = each(false, true)
  started = Clock.monotonic()
  (was_woken, _) = tasks.all(
    () => turn_of("101", terminals[1])
      .wait_until(1s, () => { Exchange.is_due_to_ring("101", terminals[1]) }),
    () => {
      _ = tasks.sleep(10ms)
      _ = Exchange.place(call_7, false)
      _ = tasks.sleep(10ms)
      if stays_registered {
        Exchange.stop_waiting("101", terminals[0])
      } else {
        Exchange.leave("101", terminals[0])
      }
    },
  )
  expect was_woken and Clock.monotonic() - started == 20ms
}

// Its session also looks every half second, which would hide a wake that was missed.
test "a caller is woken at once if the only terminal goes before its offer rings" {
  terminal = Exchange.register("101")
  Exchange.start_waiting("101", terminal)
  id = Exchange.place(call_7, false)

  stays_registered = each(false, true)
  started = Clock.monotonic()
  (was_woken, _) = tasks.all(
    () => news_of("101", id).wait_until(1s, () => has_ended("101", id)),
    () => {
      _ = tasks.sleep(10ms)
      if stays_registered {
        Exchange.stop_waiting("101", terminal)
      } else {
        Exchange.leave("101", terminal)
      }
    },
  )
  expect was_woken and Clock.monotonic() - started == 10ms
  expect Exchange.collect("101", id) == :rejected
}

test "an extension whose last terminal has left isn't registered, even while it holds an offer" {
  var lines = new()
  terminal = lines.register("101")
  lines.start_waiting("101", terminal)
  id = lines.place(call_7, false)
  has_rung = each(false, true)
  if has_rung { expect lines.take_offer("101", terminal)?.id == id }

  lines.leave("101", terminal)
  expect lines.place(call_7, false) fails :not_registered
  expect lines.collect("101", id) == :rejected
  expect lines.lines.is_empty()
}

// Its claims would also hold if it noted nothing.
test "a followed call notes what each side is told" {
  var lines = new()
  terminal = lines.register("101")
  lines.start_waiting("101", terminal)
  var call = FollowedCall(lines, call_7, false)
  (answer, collect) =
    (Operation.respond("101", terminal, call.id, :answer), Operation.collect("101", call.id))
  (first, second, outcome) = each(
    (answer, collect, Outcome.answered),
    (collect, answer, Outcome.timed_out),
    (collect, Operation.stage("101", call.id), Outcome.timed_out),
  )
  for operation in [Operation.take_offer("101", terminal), first, second] { call.apply(operation) }

  expect call.rang_at == [terminal]
  expect call.caller_told == [outcome] and call.terminal_told == outcome
}

test "a followed call notes its openings, its unlocks and its releaser" {
  var lines = new()
  terminal = lines.register("101")
  lines.start_waiting("101", terminal)
  var call = FollowedCall(lines, call_7, true)
  open = Operation.open("101", terminal, call.id)
  operations: List<Operation> = [
    :take_offer("101", terminal),
    :respond("101", terminal, call.id, :stay),
    open,
    open,
    :release("101", call.id, :switch),
    open,
    :status("101", call.id, :terminal),
    :hang_up("101", call.id, :terminal),
    :collect("101", call.id),
    :status("101", call.id, :caller),
  ]
  for operation in operations { call.apply(operation) }

  expect call.opening_count == 2 and call.unlock_count == 2
  expect call.caller.released_by == :switch and call.terminal.released_by == :switch
}

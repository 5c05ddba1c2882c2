// Scripted callers and terminals use the switch at the same time, over a simulated network.
import ./session
import ./tests/peers { call_7 }

with session

// Whether the exchange has forgotten every terminal and every call.
pub fn is_nothing_left() -> Bool { Exchange.lines.is_empty() and Exchange.talks.is_empty() }

test "an offer that a terminal was due to take goes at once to the next, if that one leaves" {
  terminals = List.filled_by(2, _ => Exchange.register("101"))
  for terminal in terminals { Exchange.start_waiting("101", terminal) }

  stays_registered = each(false, true)
  started = Clock.monotonic()
  (was_woken, _) = tasks.all(
    () => turn_of("101", terminals[1])
      .wait_until(1s, () => { Exchange.is_due_to_ring("101", terminals[1]) }),
    () => {
      _ = tasks.sleep(10ms)
      _ = Exchange.place(call_7, false)
      _ = tasks.sleep(10ms)
      if stays_registered {
        Exchange.stop_waiting("101", terminals[0])
      } else {
        Exchange.leave("101", terminals[0])
      }
    },
  )
  expect was_woken and Clock.monotonic() - started == 20ms
}

// Its session also looks every half second, which would hide a wake that was missed.
test "a caller is woken at once if the only terminal goes before its offer rings" {
  terminal = Exchange.register("101")
  Exchange.start_waiting("101", terminal)
  id = Exchange.place(call_7, false)

  stays_registered = each(false, true)
  started = Clock.monotonic()
  (was_woken, _) = tasks.all(
    () => news_of("101", id).wait_until(1s, () => has_ended("101", id)),
    () => {
      _ = tasks.sleep(10ms)
      if stays_registered {
        Exchange.stop_waiting("101", terminal)
      } else {
        Exchange.leave("101", terminal)
      }
    },
  )
  expect was_woken and Clock.monotonic() - started == 10ms
  expect Exchange.collect("101", id) == :rejected
}

test "an extension whose last terminal has left isn't registered, even while it holds an offer" {
  var lines = new()
  terminal = lines.register("101")
  lines.start_waiting("101", terminal)
  id = lines.place(call_7, false)
  has_rung = each(false, true)
  if has_rung { expect lines.take_offer("101", terminal)?.id == id }

  lines.leave("101", terminal)
  expect lines.place(call_7, false) fails :not_registered
  expect lines.collect("101", id) == :rejected
  expect lines.lines.is_empty()
}

// Its claims would also hold if it noted nothing.
test "a followed call notes what each side is told" {
  var lines = new()
  terminal = lines.register("101")
  lines.start_waiting("101", terminal)
  var call = FollowedCall(lines, call_7, false)
  (answer, collect) =
    (Operation.respond("101", terminal, call.id, :answer), Operation.collect("101", call.id))
  (first, second, outcome) = each(
    (answer, collect, Outcome.answered),
    (collect, answer, Outcome.timed_out),
    (collect, Operation.stage("101", call.id), Outcome.timed_out),
  )
  for operation in [Operation.take_offer("101", terminal), first, second] { call.apply(operation) }

  expect call.rang_at == [terminal]
  expect call.caller_told == [outcome] and call.terminal_told == outcome
}

test "a followed call notes its openings, its unlocks and its releaser" {
  var lines = new()
  terminal = lines.register("101")
  lines.start_waiting("101", terminal)
  var call = FollowedCall(lines, call_7, true)
  open = Operation.open("101", terminal, call.id)
  operations: List<Operation> = [
    :take_offer("101", terminal),
    :respond("101", terminal, call.id, :stay),
    open,
    open,
    :release("101", call.id, :switch),
    open,
    :status("101", call.id, :terminal),
    :hang_up("101", call.id, :terminal),
    :collect("101", call.id),
    :status("101", call.id, :caller),
  ]
  for operation in operations { call.apply(operation) }

  expect call.opening_count == 2 and call.unlock_count == 2
  expect call.caller.released_by == :switch and call.terminal.released_by == :switch
}

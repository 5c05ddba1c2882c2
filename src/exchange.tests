// Whom the exchange wakes, and what it keeps. The tests of whole sessions are in tests/.
import ./tests/peers { call_7 }

with Exchange = new()

// Whether the exchange has forgotten every terminal and every call.
pub fn is_nothing_left() -> Bool { Exchange.lines.is_empty() and Exchange.talks.is_empty() }

test "an offer that a terminal was due to take goes at once to the next, if that one leaves" {
  terminals = List.filled_by(2, _ => Exchange.register("101"))
  for terminal in terminals { Exchange.start_waiting("101", terminal) }

  stays_registered = each(false, true)
  started = Clock.monotonic()
  (was_woken, _) = tasks.all(
    () => turn_of("101", terminals[1])
      .wait_until(1s, () => { Exchange.is_due_to_ring("101", terminals[1]) }),
    () => {
      _ = tasks.sleep(10ms)
      _ = Exchange.place(call_7, :setup)
      _ = tasks.sleep(10ms)
      if stays_registered {
        Exchange.stop_waiting("101", terminals[0])
      } else {
        Exchange.leave("101", terminals[0])
      }
    },
  )
  expect was_woken and Clock.monotonic() - started == 20ms
}

// Its session also looks every half second, which would hide a wake that was missed.
test "a caller is woken at once if the only terminal goes before its offer rings" {
  terminal = Exchange.register("101")
  Exchange.start_waiting("101", terminal)
  id = Exchange.place(call_7, :setup)

  stays_registered = each(false, true)
  started = Clock.monotonic()
  (was_woken, _) = tasks.all(
    () => news_of("101", id).wait_until(1s, () => has_ended("101", id)),
    () => {
      _ = tasks.sleep(10ms)
      if stays_registered {
        Exchange.stop_waiting("101", terminal)
      } else {
        Exchange.leave("101", terminal)
      }
    },
  )
  expect was_woken and Clock.monotonic() - started == 10ms
  expect Exchange.collect("101", id) == :rejected
}

test "an extension whose last terminal has left isn't registered, even while it holds an offer" {
  var lines = new()
  terminal = lines.register("101")
  lines.start_waiting("101", terminal)
  id = lines.place(call_7, :setup)
  has_rung = each(false, true)
  if has_rung { expect lines.take_offer("101", terminal)?.id == id }

  lines.leave("101", terminal)
  expect lines.place(call_7, :setup) fails :not_registered
  expect lines.collect("101", id) == :rejected
  expect lines.lines.is_empty()
}

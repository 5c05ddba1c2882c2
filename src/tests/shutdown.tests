// At SIGTERM, every call ends within a second, and both sides are told.
import tasks
import test_peers { Client, Step }
import server/scenarios { checkpoint, send_sigterm, wait, write_bytes }
import ../exchange { is_nothing_left }
import ../main { with_switch }
import ../message
import ../session { Peers }
import ./peers { connect, run, say }
import ./scenes {
  connect_visit, messages_in, receive, reference, ring, send, send_bytes, setup, wait_at,
}

test "a shutdown times out a ringing offer, and doesn't wait for anyone else" with scenarios {
  with_switch(() => {
    for name in ["first", "second"] { wait_at(name, "101") }

    expect send("idle", :register("102")) == [:registered("102")]
    id = ring("door", "first", setup("101"))
    since = checkpoint()
    send_sigterm()
    expect since.exit_codes() == [0]
    expect checkpoint().at - since.at < 2000
    expect receive("door") == [:outcome(reference, :timed_out)]
    expect receive("first") == [:ended(id, :timed_out)]
    expect write_bytes("second", [], 1s).is_closed()
  })
}

test "a shutdown stops the ringing at a terminal that is partway through its response"
    with scenarios {
  with_switch(() => {
    wait_at("desk", "101")
    id = ring("door", "desk", setup("101"))
    expect send_bytes("desk", message.encode(:respond(id, :answer))[..4]) == []
    send_sigterm()
    expect receive("door") == [:outcome(reference, :timed_out)]
    expect receive("desk") == [:ended(id, :timed_out)]
  })
}

test "a shutdown releases a connected call within a second, even partway through a frame"
    with scenarios {
  (cut, pause) = (each(0, 2), each(0ms, 250ms, 700ms))
  with_switch(() => {
    _ = connect_visit()
    for name in ["door", "desk"] {
      expect send_bytes(name, message.encode(:release)[..cut]) == []
    }

    wait(pause)
    since = checkpoint()
    _ = tasks.all(
      () => send_sigterm(),
      () => {
        for name in ["door", "desk"] {
          expect messages_in(write_bytes(name, [], 1s).bytes()) == [:released(:switch)]
        }

        expect checkpoint().at - since.at < 1000
      },
    )

    expect since.exit_codes() == [0]
  })
}

test "a waiting terminal's session ends when it's canceled, whatever it has sent" with session {
  steps = [
    connect(100),
    say(:register("101")),
    say(:wait),
    Step { action: :send(copy message.encode(:release)[..each(0, 2, 3)]), after_ms: 100 },
  ]
  _ = tasks.limit_waits(2500ms, () => run([], [Client { name: "handset", steps }]))
  expect Peers.told("handset") == [:registered("101"), :waiting]
  expect is_nothing_left()
}

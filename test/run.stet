// Runs the built switch on real sockets. Its path is in PROGRAM, and a free port is in PORT.
import exec
import net
import settings
import /src/message

fn main() {
  program = Env.get("PROGRAM") else panic("PROGRAM isn't set")
  port = settings.port("PORT") else panic("PORT isn't set")
  command = exec.any_program(program, ["--listen", "127.0.0.1:{port}"])
  :started(server) = exec.start(command, exec.Start { output: :pipe, error: :inherit })
    else panic("the switch didn't start")
  if Exec.stream(server, :output)?.next() is none { panic("the switch didn't start") }

  terminal = net.connect("127.0.0.1", port)
  terminal.add(message.encode(:register("101")))
  if message.decode(terminal.next() else []) != :registered("101") { panic("not registered") }

  if exec.stop(server, :term, 10s) is not :exited(0) { panic("the switch didn't stop cleanly") }
}

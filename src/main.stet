// sterilizer --listen HOST:PORT [--speed N]
//
// A simulated steam sterilizer with a line-based protocol. README.md lists the commands.
import cli
import net
import tasks
import server/listener
import ./pacer
import ./state { Shared }
import ./talk

data Options is cli.Cli {
  listen: net.Address,     // where clients connect
  speed: pacer.Speed = 1,  // simulated seconds for each real one, or 0 to stop the clock
}

// The exit code is 2 for a bad option, and 1 for any other failure.
fn main() {
  Options { listen: address, speed } = cli.read<Options>("sterilizer")
  with Shared = state.new() {
    has_listened = listener.serve(
      address.host,
      address.port,
      talk.options,
      port => Console.line("listening on {address.line_with_port(port)}"),
      connection => talk.handle_connection(edit connection),
      talk.send_goodbye,
      background: () => pacer.run(speed),
    )
    if not has_listened { tasks.quit(1) }
  }
}

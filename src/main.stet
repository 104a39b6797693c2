// grain-plant --port N [--data DIR]
//
// A grain store that blends shipments to a requested moisture. README.md describes the protocol.
import cli
import net
import system
import tasks
import server/listener
import server/saved_state
import ./memory
import ./pace
import ./plant { database }
import ./talk

data Options is cli.Cli {
  port: net.Port,         // where to listen, on this machine
  data: cli.File?,        // the folder that the plant is saved in (data by default)
  speed: pace.Speed = 1,  // how many times faster than life the machinery runs
}

fn serve(port: net.Port, speed: pace.Speed) {
  has_listened = listener.serve(
    "127.0.0.1",
    port,
    talk.options,
    number => Console.line("listening on 127.0.0.1:{number}"),
    connection => talk.handle_connection(edit connection),
    talk.send_goodbye,
    background: () => pace.run_machinery(speed),
  )
  if not has_listened { tasks.quit(1) }
}

// The exit code is 2 for a bad option, 3 if the data is in use, 4 if it's damaged, and 1 for any
// other failure, such as too little memory.
fn main() {
  system.private_file_modes()
  options = cli.read<Options>("grain-plant")
  folder: Path = options.data?.path() else "data"
  with saved_state.Store = database.open_in(folder) {
    memory.check_plant_fits()
    database.upkeep().run(() => serve(options.port, options.speed))
  }
}

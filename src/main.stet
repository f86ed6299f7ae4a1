// routerd --port N [--data DIR]
//
// A router's configuration server. README.md lists the commands.
import cli
import net
import semaphore
import system { Disk }
import tasks
import server/listener
import server/saved_state
import ./confirmations { Confirmations }
import ./deadlines { Deadlines }
import ./doubts { Doubts }
import ./overlay { Overlay, OverlaidDisk }
import ./reserve { Reserve }
import ./seats { Seats }
import ./stand_in { StandIn }
import ./state { State, Turns, database }
import ./talk
import ./uptime { Run }

data Options is cli.Cli {
  port: net.Port,   // where to listen, on this machine
  data: cli.File?,  // the folder that holds the configuration (data by default)
}

fn serve(port: net.Port) {
  run = Run()
  has_listened = listener.serve(
    "127.0.0.1",
    port,
    talk.options,
    number => Console.line("listening on 127.0.0.1:{number}"),
    connection => talk.handle_connection(edit connection, run),
    talk.send_goodbye,
    background: () => state.keep_settled(run),
  )
  if not has_listened { tasks.quit(1) }
}

fn serve_from(take store: saved_state.OpenStore<State>, folder: Path, port: net.Port) {
  with saved_state.Store = take store,
      Confirmations = confirmations.Saving(),
      Deadlines = deadlines.LatestMove(),
      Doubts = doubts.Doubt(),
      Reserve = reserve.ReserveFile(folder),
      Seats = seats.Seating(),
      Turns = semaphore.Semaphore(1) {
    database.upkeep().run(() => serve(port))
  }
}

fn main() {
  system.private_file_modes()  // so that this machine's other users can't read what it saves
  options = cli.read<Options>("routerd")
  folder: Path = options.data?.path() else "data"
  reserve.release_leftover(folder)
  store = state.open(folder) catch e {
    if system.fs_error_of(e) is none | some(:busy) { fail e }

    // The disk may just have refused a write, which the store can do without for now.
    stand_in = StandIn(folder) catch _ { fail e }
    Log.line("starting all the same, and saving nothing until the journal can be rewritten")

    // allow(bypassed-provider): the store never removes the journal's files
    with Overlay = stand_in, Disk = OverlaidDisk {} {
      return serve_from(database.open_in(folder), folder, options.port)
    }
  }

  serve_from(store, folder, options.port)
}

// Listens for connections, and provides what they share.
import net
import semaphore
import tasks
import server/listener
import server/saved_state
import ./confirmations { Confirmations }
import ./deadlines { Deadlines }
import ./doubts { Doubts }
import ./lapses
import ./reserve { Reserve }
import ./saving { Turns }
import ./seats { Seats }
import ./state { State, database }
import ./talk
import ./uptime { Run }

pub fn serve_from(take store: saved_state.OpenStore<State>, folder: Path, port: net.Port) {
  with saved_state.Store = take store,
      Confirmations = confirmations.Saving(),
      Deadlines = deadlines.LatestMove(),
      Doubts = doubts.Doubt(),
      Reserve = reserve.ReserveFile(folder),
      Seats = seats.Seating(),
      Turns = semaphore.Semaphore(1) {
    database.upkeep().run(() => serve(port))
  }
}

fn serve(port: net.Port) {
  run = Run()
  has_listened = listener.serve(
    "127.0.0.1",
    port,
    talk.options,
    number => Console.line("listening on 127.0.0.1:{number}"),
    connection => talk.handle_connection(edit connection, run),
    talk.send_goodbye,
    background: () => lapses.keep_settled(run),
  )
  if not has_listened { tasks.quit(1) }
}

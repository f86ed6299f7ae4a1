// Stops the server, and starts it again.
import server/scenarios { close, kill, power_loss, send_sigterm, start }
import ./client { listing }
import ./disk { mend_disk }

with scenarios

pub type Stop = kill | lose_power | shut_down

pub fn stop_server(stop: Stop) {
  match stop {
    :kill => kill()
    :lose_power => power_loss()
    :shut_down => send_sigterm()
  }
}

// Stops the server, undoes any `break_disk`, and starts it again. An open session can only be used
// afterward if it's named in `reconnect`, and it's then a new one, with no declared address.
pub fn restart(stop: Stop, reconnect: [Str] = []) {
  stop_server(stop)
  mend_disk()
  start([])
  for session in reconnect { close(session) }
}

// Restarts the server, and checks that its status had either foretold what's confirmed, or said
// that it was unsure. Returns whether it had said that.
pub fn restart_as_foretold(stop: Stop) -> Bool {
  before = listing("earlier reader", "status")
  restart(stop)
  after = listing("later reader", "status")
  expect not after.any(line => line.starts_with("unsure"))

  loaded = after[0].trim_prefix("confirmed ")
  expect not before.has("reverted {loaded}")
  expect before[0] == "confirmed {loaded}" or before.last() == "unsure {loaded}"
  before.any(line => line.starts_with("unsure"))
}

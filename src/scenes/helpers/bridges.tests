// Adds a bridge to the running tree, whoever else is at work and whatever fails.
import server/scenarios { write_bytes }
import ./client { outcome, send }
import ./routers { declare }

with scenarios

pub data Receipt { revision: Int, bridge: Text, is_kept: Bool }

// Adds a bridge and hands it in, starting again whenever someone else got there first.
fn hand_in(session: Str, bridge: Str, request: Str) -> Text {
  for _ in 0..30 {
    for step in ["discard", declare, "set bridge {bridge}"] {
      // After a lost connection, the next write would open a new session, without the bridge.
      answer = write_bytes(session, "{step}\n", 10s)
      if answer.is_closed() or not answer.bytes().ends_with("OK\n") { return "no reply" }
    }

    reply = send(session, request)
    if not reply.starts_with("ERR stale") and not reply.starts_with("ERR trial_pending") {
      return reply
    }
  }

  "no turn"
}

// Adds a bridge by a commit, or by a trial that `ending` ends. Returns none if that fails.
pub fn add_bridge(session: Str, bridge: Str, ending: Str?) -> Receipt? {
  reply = hand_in(session, bridge, if ending is none { "commit" } else { "trial 5" })
  revision = try (try reply.strip_prefix("OK revision ")).to_int()
  verb = ending else return Receipt { revision, bridge, is_kept: true }
  is_ended = outcome(session, "{verb} {revision}") == "OK"
  Receipt { revision, bridge, is_kept: is_ended and verb == "confirm" }
}

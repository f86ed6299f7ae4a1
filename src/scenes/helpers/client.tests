// Talks to the server. A session is a named connection, which its first request opens.
import server/scenarios { write_bytes }

with scenarios

// Sends a request on the named connection, which stays open, and returns the whole reply.
pub fn send(session: Str, request: Str) -> Text {
  write_bytes(session, "{request}\n", 10s).bytes().utf8_lossy().trim_end()
}

// Returns "OK", or the name of the refusal.
pub fn outcome(session: Str, request: Str) -> Text {
  match (send(session, request).lines().last() else "").words().list() {
    ["OK", ..] => "OK"
    ["ERR", reason, ..] => reason
    else => "no reply"
  }
}

// Sends requests that all have to succeed.
pub fn run(session: Str, requests: [Str]) {
  for request in requests {
    expect (request, outcome(session, request)) == (request, "OK")
  }
}

// Returns the indented lines of a reply that has to end in OK.
pub fn listing(session: Str, request: Str) -> List<Text> {
  reply = send(session, request)
  expect reply.ends_with("OK")
  reply.lines().filter_map(line => Text(try line.strip_prefix("  ")))
}

// Sends a request, if there is one, and leaves it to wait for the disk.
pub fn send_and_leave(session: Str, request: Str?) {
  if request is some(line) { _ = write_bytes(session, "{line}\n", 1s) }
}

// ## What `status` lists

// The line for revision 2 on trial.
pub fn time_left(seconds: Int) -> Text { "trial revision 2 reverts in {seconds} s" }

// The lines once "confirm" or "revert" has ended the trial of revision 2.
pub fn status_after(verb: Str) -> List<Text> {
  if verb == "confirm" { return ["confirmed revision 2"] }
  ["confirmed revision 1", "reverted revision 2"]
}

// Editing a private candidate, and committing it.
import tasks
import server/scenarios { close }
import /src/main { with_server }
import /src/samples
import ./helpers/client { listing, outcome, run, send }
import ./helpers/restarts { restart }
import ./helpers/routers { declare, with_routed_home }

with scenarios

test "edits are private until they're committed" {
  with_server(() => {
    run("ann", ["set interface wan", "set interface lan"])
    expect send("ann", "show") == "  interface lan\n  interface wan\nOK"
    expect listing("ann", "show running") == []
    expect listing("bob", "show") == []

    run("ann", [declare, "commit"])
    expect listing("bob", "show") == ["interface lan", "interface wan"]
  })
}

// Returns all that Bob is told while Ann holds these edits, and does all but get them accepted.
fn told_to_bob(anns_edits: [Text]) -> List<Text> {
  var replies = List<Text>()
  with_routed_home(() => {
    run("ann", ["operator 8.8.8.8", "delete route 0.0.0.0/0"])  // So her commits are refused.
    for edit_command in anns_edits { run("ann", [edit_command]) }
    for request in bobs_requests {
      for look in ["show", "validate", "diff", "plan"] { _ = send("ann", look) }
      expect outcome("ann", "commit") != "OK"
      replies.push(send("bob", request))
    }

    run("ann", ["revert 4"])
    close("ann")
    for request in ["status", "show", "diff"] { replies.push(send("cy", request)) }
  })

  replies
}

const bobs_requests: List<Text> = [
  "show",
  "show running",
  "status",
  "operator 10.9.0.2",
  "delete bridge secret",
  "set interface secret bridge lan",
  "set interface eth3 bridge vault",
  "validate",
  "commit",
  "trial 60",
  "delete interface eth3",
  "set bridge dmz address 10.9.0.1/24",
  "diff",
  "plan",
  "commit",
  declare,
  "commit",
  "delete pool guests",
  "trial 600",
  "plan revert",
  "confirm 3",
  "discard",
  "trial 600",
]

test "nothing that another session is told depends on my edits" {
  edits = each(
    "set bridge secret address 10.9.0.1/24;set bridge vault",
    "delete bridge lan;set pool secret on vault from 10.9.0.5 to 10.9.0.9",
  )
  expect told_to_bob(edits.split(';').map(command => Text(command))) == told_to_bob([])
}

test "a commit doesn't undo one that came after its first edit" {
  with_server(() => {
    run("ann", [declare, "set interface a"])
    run("bob", [declare, "set interface b", "commit"])
    expect outcome("ann", "commit") == "stale"
    expect listing("ann", "diff") == ["+ interface a", "- interface b"]

    run("ann", ["set interface c", "validate", "plan"])
    expect outcome("ann", each("commit", "trial 60")) == "stale"

    run("ann", ["discard", "set interface a", "commit"])
    expect listing("bob", "show running") == ["interface a", "interface b"]
  })
}

test "of the sessions that commit at once, exactly one succeeds" {
  with_server(() => {
    names = ["a", "b", "c"]
    for name in names { run(name, [declare, "set interface {name}"]) }
    outcomes = simulate(only: [], () => tasks.map(names, name => outcome(name, "commit")))
    expect outcomes.sorted() == ["OK", "stale", "stale"]

    winner = outcomes.find("OK") else panic("one succeeded")
    expect listing("reader", "show running") == ["interface {names[winner]}"]
  })
}

test "a commit survives a power failure, and a candidate doesn't" {
  with_server(() => {
    run("ann", [declare, "set interface a"])
    expect send("ann", "commit") == "OK revision 1"
    run("ann", ["set interface b"])

    restart(:lose_power)
    expect listing("bob", "show") == ["interface a"]
    run("bob", [declare])
    expect send("bob", "commit") == "OK revision 2"
  })
}

test "an invalid candidate is refused with its problems, and can be mended" {
  with_routed_home(() => {
    run("ann", ["delete interface wan"])
    expect send("ann", each("validate", "plan", "commit"))
      == "  route 0.0.0.0/0: there's no interface wan\nERR invalid the candidate has problems"
    expect listing("ann", "show running") == samples.home().lines()

    run("ann", ["delete route 0.0.0.0/0", "validate"])
    expect listing("ann", "plan") == [
      "remove route 0.0.0.0/0 on wan via 203.0.113.1",
      "disable wan",
      "remove address 203.0.113.2/30 on wan",
      "destroy interface wan",
    ]
    run("ann", [declare, "commit"])
  })
}

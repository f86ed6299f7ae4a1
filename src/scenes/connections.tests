// How lines are read, and when a connection is closed.
import server/scenarios { close, set_disk_fault, wait, write_bytes }
import /src/main { with_server }
import ./helpers/client { listing, outcome, run, send }
import ./helpers/restarts { restart }
import ./helpers/routers {
  declare, declare_remote, is_routed_home, try_without_pool, with_routed_home, with_unrouted_home,
}

with scenarios

fn is_closed(session: Str) -> Bool { write_bytes(session, "", 100ms).is_closed() }

test "a client that opens with something other than a command is cut off" {
  with_server(() => {
    reply = write_bytes("stranger", "HELLO\n{declare}\nset interface a\ncommit\n", 1s)
    expect reply.bytes() == "ERR unknown there's no such command\n"
    expect reply.is_closed()
    expect listing("ann", "show running") == []
  })
}

const first_words: List<Text> = [
  "operator", "set", "delete", "show", "validate", "diff", "plan", "discard", "update", "recover",
  "commit", "trial", "extend", "confirm", "revert", "status", "quit",
]

test "a client that opens with a command and the wrong words isn't cut off" {
  with_unrouted_home(() => {
    expect outcome("bob", "{each(first_words)} x y z") == "syntax"
    expect not is_closed("bob")
    expect listing("bob", "status") == ["confirmed revision 1"]
  })
}

test "a command with the wrong words doesn't count as a client's first good one" {
  with_unrouted_home(() => {
    expect outcome("bob", "show x") == "syntax"
    reply = write_bytes("bob", "hello\n", 1s)
    expect reply.bytes().starts_with("ERR unknown") and reply.is_closed()
  })
}

test "any blanks can separate a request's words, but capitals and an empty line are unknown" {
  with_unrouted_home(() => {
    expect send("ann", "  set\tinterface   eth2 \r") == "OK"
    for line in ["DIFF", ""] { expect outcome("ann", line) == "unknown" }
    expect listing("ann", "diff") == ["+ interface eth2"]
  })
}

test "a number past 64 bits is an error of syntax to trial, confirm, revert and recover" {
  with_unrouted_home(() => {
    verb = each("trial", "confirm", "revert", "recover")
    expect outcome("ann", "{verb} 99999999999999999999") == "syntax"
  })
}

test "a mistake doesn't cost a session its edits" {
  with_server(() => {
    run("ann", ["set interface a"])
    expect outcome("ann", "shwo") == "unknown"
    expect outcome("ann", "set interface") == "syntax"
    expect outcome("ann", "set interface Wan") == "bad_name"
    expect outcome("ann", "delete interface b") == "missing"
    expect listing("ann", "show") == ["interface a"]
  })
}

test "quit and a line that's too long both close the connection" {
  with_server(() => {
    expect write_bytes("ann", "quit\r\n", 1s).is_closed()

    reply = write_bytes("bob", "set interface {"a".repeat(2_000)}\n", 1s)
    expect reply.bytes() == "ERR too_long the line is too long\n"
    expect reply.is_closed()
  })
}

test "a line can have 1,024 bytes, and no part of a longer one runs" {
  with_server(() => {
    run("ann", [declare, "set interface a".pad_end(1_024)])
    expect outcome("ann", "commit".pad_end(1_025)) == "too_long"
    expect listing("bob", "show running") == []
  })
}

test "a trial's reply doesn't wait for the requests behind it" {
  with_routed_home(() => {
    set_disk_fault(:slow(4s))
    requests = "delete pool guests\ntrial 60\n{each("confirm 2", "revert 2\ntrial 60")}\n"
    expect write_bytes("ann", requests, 6s).bytes() == "OK\nOK revision 2\n"
  })
}

// Sends the start of a request, which mustn't be answered.
fn send_part(session: Str, text: Str) {
  reply = write_bytes(session, text, 1s)
  expect reply.bytes() == "" and not reply.is_closed()
}

test "a request doesn't run until its line has ended" {
  with_routed_home(() => {
    send_part("ann", "delete interface wan")
    wait(25s)
    run("ann", [" address"])
    expect listing("ann", "diff") == ["- interface wan address 203.0.113.2/30"]
  })
}

type Cut = hang_up | stall | shut_down

// Sends a line without its end, and loses the connection.
fn cut_short(session: Str, text: Str, cut: Cut) {
  send_part(session, text)
  match cut {
    :hang_up => close(session)
    :stall => {
      wait(30s)
      expect is_closed(session)
    }
    :shut_down => restart(:shut_down)
  }

  wait(1s)
}

test "a commit or a trial that's cut short doesn't run" {
  with_routed_home(() => {
    run("ann", [declare_remote, "delete pool guests"])
    cut_short("ann", each("commit", "commit\r", "trial 600"), each(Cut.all))
    expect listing("bob", "status") == ["confirmed revision 1"]
    expect send("bob", "trial 60") == "OK revision 2"
  })
}

test "a confirm or a revert that's cut short doesn't run" {
  with_routed_home(() => {
    try_without_pool("ann")
    cut_short("ann", each("confirm 2", "revert 2"), each(Cut.hang_up, Cut.stall))
    expect listing("bob", "status")[0] == "confirmed revision 1"
    run("bob", ["revert 2"])
  })
}

test "a candidate lasts through 30 idle minutes, counted from the latest request, and no longer" {
  with_server(() => {
    run("ann", ["set interface a"])
    for _ in 0..2 {
      wait(30m - 5s, jumps: 10)
      expect listing("ann", "show") == ["interface a"]
    }

    wait(30m + 5s, jumps: 10)
    expect is_closed("ann")
    close("ann")
    expect listing("ann", "show") == []
  })
}

test "a trial outlasts its idle session, and can still be confirmed or lapse" {
  with_routed_home(() => {
    run("ann", ["delete pool guests", "trial 3600"])
    wait(59m, jumps: 10)
    expect is_closed("ann") and not is_routed_home()

    is_confirmed = each(false, true)
    if is_confirmed { run("bob", ["confirm 2"]) }
    wait(1m)
    expect is_routed_home() != is_confirmed
  })
}

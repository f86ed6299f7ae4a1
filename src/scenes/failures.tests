// What holds whatever fails. Each of these runs many times, with a crash, a power loss, a full disk
// or a failed sync at each write in turn.
import server/scenarios { wait }
import /src/samples
import ./helpers/bridges { add_bridge }
import ./helpers/client { listing, outcome, run, send }
import ./helpers/restarts { restart }
import ./helpers/routers {
  declare_remote, is_routed_home, is_without_pool, try_without_pool, with_routed_home,
}

with scenarios

test "whatever fails, a commit happens whole or not at all, and an acknowledged one is kept" {
  with_routed_home(() => {
    run("ann", [declare_remote, "delete pool guests"])
    committed = simulate(() => outcome("ann", "commit"))
    match committed {
      "OK" => expect is_without_pool()
      "not_saved" => expect is_routed_home()
      else => {
        expect committed is "unsure" | "no reply"
        expect is_without_pool() or is_routed_home()
      }
    }
  })
}

test "whatever fails, an unconfirmed trial is gone by its deadline" {
  with_routed_home(() => {
    run("ann", ["delete pool guests"])
    simulate(() => {
      _ = send("ann", "trial 2")
      wait(3s)
    })

    expect is_routed_home()
  })
}

test "whatever fails, an extended trial is gone by its new deadline" {
  with_routed_home(() => {
    run("ann", ["delete pool guests", "trial 2"])
    simulate(() => {
      _ = send("ann", "extend 2 4")
      wait(5s)
    })

    expect is_routed_home()
  })
}

test "whatever fails, an acknowledged confirmation is kept, and a refused one isn't" {
  with_routed_home(() => {
    try_without_pool("ann")
    confirmed = simulate(() => outcome("ann", "confirm 2"))
    wait(1m)
    match confirmed {
      "OK" => expect is_without_pool()
      "not_saved" | "no_trial" => expect is_routed_home()
      else => expect is_without_pool() or is_routed_home()
    }
  })
}

test "whatever fails, an acknowledged revert holds, and the trial is gone by its deadline" {
  with_routed_home(() => {
    try_without_pool("ann")
    reverted = simulate(() => {
      answer = outcome("ann", "revert 2")
      wait(1s)  // The server saves it in this time.
      answer
    })

    expect reverted is "OK" | "no_trial" | "no reply"
    if reverted is "OK" | "no_trial" {
      expect is_routed_home()
      expect outcome("bob", "confirm 2") == "no_trial"
    }

    wait(1m)
    expect is_routed_home()
    expect send("cy", "trial 60") == "OK revision 3"
  })
}

test "whatever fails, a trial that was acknowledged can be recovered after it ends" {
  set_time_limit(120s)
  with_routed_home(() => {
    try_without_pool("ann")
    is_reverted = each(false, true)
    simulate(() => {
      if is_reverted { _ = send("ann", "revert 2") } else { wait(1m) }
      _ = add_bridge("bob", "dmz", none)
    })

    restart(:lose_power)
    expect listing("cy", "recover 2")
      == ["- pool guests on lan from 192.168.1.100 to 192.168.1.199"]
    expect listing("cy", "show") == samples.home(["delete pool guests"]).lines()
  })
}

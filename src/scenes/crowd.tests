// Several people change the router at once.
// Nobody here deletes anything, so a bridge that goes missing was undone by someone else.
import tasks
import server/scenarios { wait }
import /src/main { with_server }
import ./helpers/bridges { Receipt, add_bridge }
import ./helpers/client { listing, run, send }
import ./helpers/routers { declare }

with scenarios

// Three sessions take turns at a commit, a confirmed trial and a reverted one, each starting with
// a different one.
fn add_bridges_at_once(turns: Int) -> List<Receipt> {
  endings: List<Text?> = [none, "confirm", "revert"]
  by_person = tasks.map_index(3, person => {
    List.filled_by(turns, turn => {
      add_bridge("s{person}", "b{person}-{turn}", endings[(person + turn) % 3])
    })
  })

  by_person.flat_map(receipts => receipts.filter_map(receipt => receipt))
}

// Returns the running tree's lines, once any trial is over.
fn expect_nothing_undone(receipts: [Receipt]) -> List<Text> {
  wait(5s)
  running = listing("reader", "show running")
  expect receipts.all(receipt => not receipt.is_kept or running.has("bridge {receipt.bridge}"))

  run("latecomer", [declare])
  numbers = receipts.map(receipt => receipt.revision)
  next = send("latecomer", "commit").trim_prefix("OK revision ").to_int() else panic("it commits")
  expect Set.of(numbers).size == numbers.size and numbers.all(number => number < next)
  running
}

test "sessions that work at once never undo each other, or share a revision number" {
  with_server(() => {
    receipts = simulate(only: [], () => add_bridges_at_once(turns: 3))
    kept = receipts.filter(receipt => receipt.is_kept).map(receipt => "bridge {receipt.bridge}")
    expect receipts.size == 9 and kept.size == 6
    expect expect_nothing_undone(receipts) == kept.sorted()
  })
}

test "whatever fails, nothing acknowledged is undone, and no revision number is given twice" {
  with_server(() => {
    _ = expect_nothing_undone(simulate(() => add_bridges_at_once(turns: 1)))
  })
}

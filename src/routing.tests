import ./layouts { Part, laid_out }
import ./plan
import ./samples { Tweak, home, tweaked }
import ./steps

fn ip(text: Str) -> Ip {
  ipv4.parse_ip(text) else panic("a test's address is well formed")
}

fn way_line(tree: Tree, address: Str) -> Text { way_to(tree, ip(address))?.line() else "none" }

const office_route = "set route 8.8.0.0/16 on lan via 192.168.1.2"

test "the most specific route on an enabled interface wins" {
  tree = home([office_route])
  expect way_line(tree, "192.168.1.50") == "reached on lan directly"
  expect way_line(tree, "8.8.8.8") == "reached on lan via 192.168.1.2 by route 8.8.0.0/16"
  expect way_line(tree, "8.9.0.0") == "reached on wan via 203.0.113.1 by route 0.0.0.0/0"

  expect way_line(home([office_route, "set bridge lan disabled"]), each("8.8.8.8", "192.168.1.50"))
    == "reached on wan via 203.0.113.1 by route 0.0.0.0/0"
  expect way_line(home(["set interface wan disabled"]), "8.8.8.8") == "none"
}

// Each row is a change to the home router, and whether it keeps the route to an operator on the
// LAN, and to one on the Internet.
test "a change keeps a route only if it leaves all of it alone" {
  (commands, keeps_local, keeps_remote) = each(
    ("delete pool guests", true, true),
    ("set interface eth3 bridge lan", true, true),
    ("set route 9.0.0.0/8 on lan via 192.168.1.2", true, true),
    ("delete pool guests; delete bridge lan address", false, true),
    ("set bridge lan address 192.168.1.2/24", false, true),
    ("set bridge lan disabled", false, true),
    ("set interface eth2 disabled", false, true),
    ("delete interface eth2 bridge", false, true),
    ("delete interface eth2", false, true),
    ("delete route 0.0.0.0/0", true, false),
    ("set interface wan disabled", true, false),
    ("set interface wan address 203.0.113.3/29", true, false),
    ("set route 0.0.0.0/0 on lan via 192.168.1.2", true, false),
    ("set route 8.8.8.8/32 on lan via 192.168.1.2", true, false),
    ("set bridge dmz address 8.8.8.1/24", true, false),
    ("delete interface wan; set bridge wan address 203.0.113.2/30", true, false),
  )
  changed = home(commands.split(';').map(command => Text(command)))
  expect keeps_route(home(), changed, ip("192.168.1.50")) == keeps_local
  expect keeps_route(home(), changed, ip("8.8.8.8")) == keeps_remote
}

expect keeps_route(Tree {}, home(), ip("192.168.1.50"))

expect keeps_route(
  home(["set interface eth2 disabled"]),
  home(["delete interface eth2"]),
  ip("192.168.1.50"),
)

fn expect_steps_keep_routes(from: Tree, to: Tree, operators: [Ip]) {
  for operator in operators {
    if not keeps_route(from, to, operator) { continue }
    var tree = copy from
    for step in plan.between(from, to) {
      steps.apply(edit tree, step)
      expect keeps_route(from, tree, operator)
    }
  }
}

test "if a change keeps a route, so does each step on the way" (
  shared: List<Tweak>,
  change: List<Tweak>,
) {
  operators = ["10.0.0.50", "10.1.0.50", "10.2.0.50", "10.9.0.1", "8.8.8.8", "9.9.9.9"]
  expect_steps_keep_routes(tweaked(shared), tweaked(shared + change), operators.map(it => ip(it)))
}

test "each step keeps a route among subnets of any size" (shared: List<Part>, change: List<Part>) {
  expect_steps_keep_routes(laid_out(shared), laid_out(shared + change), layouts.probes())
}

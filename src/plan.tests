import ./layouts { Part, laid_out }
import ./samples { Tweak, edited, home, tweaked }
import ./validation

fn lines(from: Tree, to: Tree) -> List<Text> { between(from, to).map(step => step.line()) }

expect lines(home(), home()) == []

test "a new router is built from its interfaces up" {
  expect lines(Tree {}, home()) == [
    "create interface eth1",
    "create interface eth2",
    "create bridge lan",
    "create interface wan",
    "attach eth1 to lan",
    "enable eth1",
    "attach eth2 to lan",
    "enable eth2",
    "add address 192.168.1.1/24 on lan",
    "enable lan",
    "add address 203.0.113.2/30 on wan",
    "enable wan",
    "add pool guests on lan from 192.168.1.100 to 192.168.1.199",
    "add route 0.0.0.0/0 on wan via 203.0.113.1",
  ]
}

test "a pool is lifted while the address under it changes" {
  expect lines(home(), home(["set bridge lan address 192.168.1.2/24"])) == [
    "remove pool guests on lan from 192.168.1.100 to 192.168.1.199",
    "remove address 192.168.1.1/24 on lan",
    "add address 192.168.1.2/24 on lan",
    "add pool guests on lan from 192.168.1.100 to 192.168.1.199",
  ]
}

test "a bridge is emptied and destroyed before an interface takes its name" {
  from = edited(Tree {}, ["set bridge a", "set interface b bridge a"])
  to = edited(Tree {}, ["set interface a disabled", "set interface b"])
  expect lines(from, to)
    == ["disable a", "detach b from a", "destroy bridge a", "create interface a"]
}

// A made-up device, which is just the lines that it would show. It takes a step as a client reads
// it, and fails the test if the step has nothing to do, or names an interface that isn't there.
type Device { lines: List<Text> }

fn Device.title(self, name: Str) -> Text {
  titles = ["interface {name}", "bridge {name}"].filter(title => @lines.has(title))
  expect titles.size == 1
  titles[0]
}

fn Device.add(edit self, line: Text) {
  expect not @lines.has(line)
  @lines.push(line)
}

fn Device.remove(edit self, line: Text) {
  expect @lines.has(line)
  @lines.retain(each => each != line)
}

fn Device.run(edit self, step: Str) {
  words = step.words().list()
  match words {
    ["create", kind, name] => {
      @add("{kind} {name}")
      @add("{@title(name)} disabled")
    }
    ["destroy", kind, name] => {
      @remove("{kind} {name} disabled")
      @remove("{kind} {name}")
    }
    ["enable", name] => @remove("{@title(name)} disabled")
    ["disable", name] => @add("{@title(name)} disabled")
    ["attach", port, "to", bridge] => @add("{@title(port)} {@title(bridge)}")
    ["detach", port, "from", bridge] => @remove("{@title(port)} {@title(bridge)}")
    ["add", "address", address, "on", name] => @add("{@title(name)} address {address}")
    ["remove", "address", address, "on", name] => @remove("{@title(name)} address {address}")
    [verb, "pool" | "route", _, "on", name, ..] => {
      _ = @title(name)
      if verb == "add" { @add(words[1..].join(" ")) } else { @remove(words[1..].join(" ")) }
    }
    else => panic("that isn't a step")
  }
}

fn expect_device_follows(from: Tree, to: Tree) {
  var device = Device { lines: from.lines() }
  for step in lines(from, to) {
    device.run(step)

    // A second address, or a setting of an interface that's gone, wouldn't read back the same.
    tree = edited(Tree {}, device.lines.map(line => "set {line}"))
    expect tree.lines().sorted() == device.lines.sorted()
    expect validation.problems(tree) == []
  }

  expect device.lines.sorted() == to.lines().sorted()
}

test "a device that follows a plan is valid after each step, and ends up with the new tree" (
  shared: List<Tweak>,
  before: List<Tweak>,
  after: List<Tweak>,
) {
  expect_device_follows(tweaked(shared + before), tweaked(shared + after))
}

test "a device can follow a plan between subnets of any size" (
  shared: List<Part>,
  before: List<Part>,
  after: List<Part>,
) {
  expect_device_follows(laid_out(shared + before), laid_out(shared + after))
}

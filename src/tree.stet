// A router's configuration. Any tree can be written, even one that couldn't run.
import ./ipv4 { Cidr, Ip, dotted }

// Linux allows an interface's name 15 bytes.
pub type Name = Text where is_name(it)

fn is_name(text: Str) -> Bool {
  1 <= text.size <= 15
    and text.bytes[0] is 'a'..='z'
    and text.bytes.all(byte => byte is 'a'..='z' | '0'..='9' | '.' | '_' | '-')
}

// A bridge is an interface too, so the two kinds share their names, and a pool or a route can be
// on either. Each case's name is the word for it in a command.
pub type Kind = interface | bridge

pub data Interface {
  kind: Kind,
  address: Cidr? = none,
  bridge: Name? = none,  // the bridge that this is a port of
  is_enabled: Bool = true,
}

// The addresses that are handed out to machines on an interface. Both ends are included.
pub data Pool { interface: Name, first: Ip, last: Ip }

pub data Route { interface: Name, gateway: Ip }

pub data Tree {
  interfaces: Map<Name, Interface> = Map(),
  pools: Map<Name, Pool> = Map(),
  routes: Map<Cidr, Route> = Map(),  // by destination
}

// ## As text

// Returns the tree's lines in a fixed order. After "set", each is a command that recreates it.
pub fn Tree.lines(self) -> List<Text> {
  @interfaces.keys().sorted().flat_map(name => @interfaces[name].lines(name))
    + @pools.keys().sorted().map(name => @pools[name].line(name))
    + @routes.keys().sorted().map(destination => @routes[destination].line(destination))
}

pub fn Interface.title(self, name: Name) -> Text { "{@kind.name} {name}" }

pub fn Interface.lines(self, name: Name) -> List<Text> {
  title = @title(name)
  var lines: List<Text> = [title]
  if @address is some(address) { lines.push("{title} address {address}") }
  if @bridge is some(bridge) { lines.push("{title} bridge {bridge}") }
  if not @is_enabled { lines.push("{title} disabled") }
  lines
}

pub fn Pool.line(self, name: Name) -> Text {
  "pool {name} on {@interface} from {dotted(@first)} to {dotted(@last)}"
}

pub fn Route.line(self, destination: Cidr) -> Text {
  "route {destination} on {@interface} via {dotted(@gateway)}"
}

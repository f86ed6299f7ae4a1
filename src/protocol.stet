// Turns a line into a request, and a reply into lines.
import ./edits { Edit, Field, Setting }
import ./ipv4 { Cidr, Ip }
import ./merge { Side }
import ./refusal { Refusal }
import ./tree { Kind, Name, Pool, Route }
import ./uptime { Seconds }

pub type Request =
  | declare_operator(Ip)
  | change(Edit)
  | show_candidate
  | show_running
  | status
  | validate
  | diff
  | plan
  | plan_revert
  | discard
  | update(winner: Side?)
  | recover(revision: Int)
  | commit
  | trial(Seconds)
  | extend(revision: Int, seconds: Seconds)
  | confirm(revision: Int)
  | revert(revision: Int)
  | quit

const verbs: List<Text> = [
  "operator", "show", "status", "validate", "diff", "plan", "discard", "commit", "trial", "confirm",
  "revert", "update", "recover", "extend", "quit",
]

pub fn parse(line: [u8]) -> Request {
  text = line.utf8() else fail Refusal.unknown
  words = text.words().list()
  match words {
    ["operator", address] => :declare_operator(parse_operator(address))
    ["set", ..] => :change(parse_set(words[1..]))
    ["delete", ..] => :change(parse_delete(words[1..]))
    ["show"] => :show_candidate
    ["show", "running"] => :show_running
    ["status"] => :status
    ["validate"] => :validate
    ["diff"] => :diff
    ["plan"] => :plan
    ["plan", "revert"] => :plan_revert
    ["discard"] => :discard
    ["update"] => :update(none)
    ["update", side] => :update(Side.from_name(side) else fail Refusal.syntax)
    ["recover", revision] => :recover(parse_number(revision))
    ["commit"] => :commit
    ["trial", seconds] => :trial(Seconds.of(parse_number(seconds)) else fail Refusal.bad_seconds)
    ["extend", revision, seconds] => parse_extend(revision, seconds)
    ["confirm", revision] => :confirm(parse_number(revision))
    ["revert", revision] => :revert(parse_number(revision))
    ["quit"] => :quit
    [verb, ..] if verbs.has(verb) => fail Refusal.syntax
    else => fail Refusal.unknown
  }
}

// A number that's too long for an Int is still a number, so it isn't an error of syntax.
fn parse_extend(revision: Str, duration: Str) -> Request {
  if not is_number(revision) or not is_number(duration) { fail Refusal.syntax }
  number = duration.to_int() else fail Refusal.bad_seconds
  seconds = Seconds.of(number) else fail Refusal.bad_seconds
  :extend(revision.to_int() else fail Refusal.no_trial, seconds)
}

fn is_number(word: Str) -> Bool {
  _ = word.parse_int() catch e { return e is :too_large }
  true
}

fn parse_set(path: [Str]) -> Edit {
  match path {
    ["pool", name, "on", interface, "from", first, "to", last] => {
      pool = Pool { interface: parse_name(interface), first: parse_ip(first), last: parse_ip(last) }
      :set_pool(parse_name(name), pool)
    }
    ["route", destination, "on", interface, "via", gateway] => {
      route = Route { interface: parse_name(interface), gateway: parse_ip(gateway) }
      :set_route(parse_destination(destination), route)
    }
    [kind, name] => :add_interface(parse_kind(kind), parse_name(name))
    [kind, name, ..] => :set_field(parse_kind(kind), parse_name(name), parse_setting(path[2..]))
    else => fail Refusal.syntax
  }
}

fn parse_delete(path: [Str]) -> Edit {
  match path {
    ["pool", name] => :delete_pool(parse_name(name))
    ["route", destination] => :delete_route(parse_destination(destination))
    [kind, name] => :delete_interface(parse_kind(kind), parse_name(name))
    [kind, name, field] => :delete_field(parse_kind(kind), parse_name(name), parse_field(field))
    else => fail Refusal.syntax
  }
}

fn parse_setting(words: [Str]) -> Setting {
  match words {
    ["address", address] => :address(parse_cidr(address))
    ["bridge", bridge] => :bridge(parse_name(bridge))
    ["disabled"] => :disabled
    else => fail Refusal.syntax
  }
}

fn parse_number(word: Str) -> Int { word.to_int() else fail Refusal.syntax }

fn parse_kind(word: Str) -> Kind { Kind.from_name(word) else fail Refusal.syntax }

fn parse_field(word: Str) -> Field { Field.from_name(word) else fail Refusal.syntax }

fn parse_name(word: Str) -> Name { Name.of(word) else fail Refusal.bad_name }

fn parse_ip(word: Str) -> Ip { ipv4.parse_ip(word) else fail Refusal.bad_address }

// A front end that declared its own 127.0.0.1 would protect nobody.
fn parse_operator(word: Str) -> Ip {
  ip = parse_ip(word)
  if ipv4.is_reserved(ip) { fail Refusal.reserved }
  ip
}

fn parse_cidr(word: Str) -> Cidr { ipv4.parse_cidr(word) else fail Refusal.bad_subnet }

// Otherwise 10.0.0.0/8 and 10.1.2.3/8 would be two routes to the same place.
fn parse_destination(word: Str) -> Cidr {
  destination = parse_cidr(word)
  if destination.ip != destination.first() { fail Refusal.host_bits }
  destination
}

// A reply is any number of indented lines, and then one that begins with OK or ERR.
pub fn ok(lines: [Text] = []) -> Text { "{indented(lines)}OK\n" }

pub fn ok_revision(number: Int) -> Text { "OK revision {number}\n" }

pub fn refused(reason: Refusal, lines: [Text] = []) -> Text {
  "{indented(lines)}ERR {reason.name} {reason.message}\n"
}

fn indented(lines: [Text]) -> Text { lines.map(line => "  {line}\n").join("") }

// Turns a line into a request, and a reply into lines.
import ./edits { Edit }
import ./refusal { Refusal }
import ./tree { Name }

pub type Request = change(Edit) | show_candidate | show_running | discard | commit | quit

const verbs: List<Text> = ["set", "delete", "show", "discard", "commit", "quit"]

pub fn parse(line: [u8]) -> Request {
  text = line.utf8() else fail Refusal.unknown
  match text.words().list() {
    ["set", "interface", name] => :change(:add_interface(parse_name(name)))
    ["delete", "interface", name] => :change(:delete_interface(parse_name(name)))
    ["show"] => :show_candidate
    ["show", "running"] => :show_running
    ["discard"] => :discard
    ["commit"] => :commit
    ["quit"] => :quit
    [verb, ..] if verbs.has(verb) => fail Refusal.syntax
    else => fail Refusal.unknown
  }
}

fn parse_name(word: Str) -> Name { Name.of(word) else fail Refusal.bad_name }

// A reply is any number of indented lines, and then one that begins with OK or ERR.
pub fn ok(lines: [Text] = []) -> Text { "{indented(lines)}OK\n" }

pub fn refused(reason: Refusal) -> Text { "ERR {reason.name} {reason.message}\n" }

fn indented(lines: [Text]) -> Text { lines.map(line => "  {line}\n").join("") }

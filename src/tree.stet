// A router's configuration.

// Linux allows an interface's name 15 bytes.
pub type Name = Text where is_name(it)

fn is_name(text: Str) -> Bool {
  1 <= text.size <= 15
    and text.bytes[0] is 'a'..='z'
    and text.bytes.all(byte => byte is 'a'..='z' | '0'..='9' | '.' | '_' | '-')
}

pub data Interface { is_enabled: Bool = true }

pub data Tree { interfaces: Map<Name, Interface> = Map() }

// Returns the tree's lines in a fixed order. After "set", each is a command that recreates it.
pub fn Tree.lines(self) -> List<Text> {
  @interfaces.keys().sorted().map(name => "interface {name}")
}

// IPv4 addresses and subnets, as plain numbers that claims can reason about.
import addr
import bytes { Bytes }

pub type Ip = u32

// How many leading bits of an address are shared by its whole subnet.
pub type PrefixLength = Int where 0 <= it <= 32

fn host_count(length: PrefixLength) -> Int {
  claim 1 <= result <= 1 << 32

  1 << (32 - length)
}

// An address and the subnet around it, such as 192.168.1.1/24.
pub data Cidr { ip: Ip, length: PrefixLength }

pub Cidr is Ordered, Bytes

pub Cidr is Shown {
  fn text(self) -> Text { "{dotted(@ip)}/{@length}" }
}

pub fn dotted(ip: Ip) -> Text { "{addr.Addr.v4(ip)}" }

pub fn parse_ip(text: Str) -> Ip? {
  :v4(ip) = try addr.parse(text) else return none
  ip
}

// Each Cidr has just one spelling, so "/024" is refused.
pub fn parse_cidr(text: Str) -> Cidr? {
  (ip, length) = text.cut('/')
  digits = try length
  cidr = Cidr { ip: try parse_ip(ip), length: try PrefixLength.of(try digits.parse_digits(10)) }
  if digits == "{cidr.length}" { cidr } else { none }
}

// The subnet's lowest address, which names the network.
pub fn Cidr.first(self) -> Int { @ip - @ip % host_count(@length) }

// The subnet's highest address, which is for broadcasts.
pub fn Cidr.last(self) -> Int { @first() + host_count(@length) - 1 }

pub fn Cidr.contains(self, ip: Int) -> Bool { @first() <= ip <= @last() }

// A subnet is just the addresses that begin with the same `length` bits as its own.
pub proof fn subnet_is_a_prefix(subnet: Cidr, ip: Ip) {
  claim subnet.contains(ip)
    == (Int(ip) >> (32 - subnet.length) == Int(subnet.ip) >> (32 - subnet.length))
  claim 0 <= subnet.first() <= subnet.ip <= subnet.last() < 1 << 32
}

// So of two subnets that share an address, the one with the longer prefix is inside the other.
pub proof fn subnets_nest(wide: Cidr, narrow: Cidr, ip: Int) {
  require wide.contains(ip), narrow.contains(ip), wide.length <= narrow.length
  claim wide.covers(narrow)
}

pub fn Cidr.covers(self, other: Cidr) -> Bool {
  claim result == every ip: Int {
    if other.contains(ip) { @contains(ip) }
  }

  prove other.contains(other.first()) and other.contains(other.last())
  @first() <= other.first() and other.last() <= @last()
}

pub fn Cidr.overlaps(self, other: Cidr) -> Bool {
  claim result == any ip: Int { @contains(ip) and other.contains(ip) }

  spec start = max(@first(), other.first())
  prove if start <= min(@last(), other.last()) { @contains(start) and other.contains(start) }
  @first() <= other.last() and other.first() <= @last()
}

// Whether a machine on this subnet may have `ip`. A /31 or a /32 has no network address and no
// broadcast address (RFC 3021).
pub fn Cidr.has_host(self, ip: Ip) -> Bool {
  spec all_ones = (1 << (32 - @length)) - 1
  claim result == (@contains(ip) and (@length >= 31 or 0 < (Int(ip) & all_ones) < all_ones))

  if @length >= 31 { @contains(ip) } else { @first() < ip < @last() }
}

// Whether `ip` is in 0.0.0.0/8, 127.0.0.0/8 or 224.0.0.0/3, which no network's machines can use.
pub fn is_reserved(ip: Ip) -> Bool { ip >> 24 is 0 | 127 | 224..=255 }

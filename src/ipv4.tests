fn cidr(text: Str) -> Cidr {
  parse_cidr(text) else panic("a test's subnet is well formed")
}

fn ip(text: Str) -> Ip { parse_ip(text) else panic("a test's address is well formed") }

test "a subnet reads back as it was written" (subnet: Cidr) {
  expect parse_cidr("{subnet}") == subnet
}

test "a malformed subnet is refused" {
  text = each(
    "",
    "10.0.0.1",
    "10.0.0.1/",
    "10.0.0.1/33",
    "10.0.0.1/+8",
    "10.0.0.1/08",
    "10.0.1/8",
    "010.0.0.1/8",
    "10.0.0.256/8",
    "::1/8",
    "::ffff:10.0.0.1/8",
    "10.0.0.1/8/8",
  )
  expect parse_cidr(text) is none
}

fn Cidr.as_net(self) -> addr.Net {
  addr.Net.new(:v4(@ip), @length) else panic("the length fits")
}

test "subnets agree with the standard library's" (a: Cidr, b: Cidr) {
  expect a.as_net().first == :v4(u32(a.first()))
  expect a.as_net().last() == :v4(u32(a.last()))
  expect a.contains(b.ip) == a.as_net().contains(:v4(b.ip))
  expect a.covers(b) == a.as_net().contains_net(b.as_net())
  expect a.overlaps(b) == a.as_net().overlaps(b.as_net())
}

expect cidr("10.0.0.1/24").overlaps(cidr("10.0.0.255/32"))
expect not cidr("10.0.0.1/24").overlaps(cidr("10.0.1.0/24"))
expect cidr("0.0.0.0/0").contains(ip("255.255.255.255"))

test "a subnet's two ends aren't hosts, unless that's all it has" {
  lan = cidr("10.0.0.1/30")
  expect lan.has_host(ip(each("10.0.0.1", "10.0.0.2")))
  expect not lan.has_host(ip(each("10.0.0.0", "10.0.0.3", "10.0.0.4")))
  expect cidr("10.0.0.0/31").has_host(ip(each("10.0.0.0", "10.0.0.1")))
}

expect is_reserved(ip(each("0.255.0.1", "127.0.0.1", "224.0.0.1", "255.255.255.255")))
expect not is_reserved(ip(each("1.0.0.0", "126.255.255.255", "128.0.0.0", "223.255.255.255")))

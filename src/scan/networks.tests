import addr
import ./helpers { expect_finds, marked }

test "IPv4 addresses are found without their ports and prefixes" {
  expect_finds(find, [
    "«10.0.0.1»",
    "from «192.168.1.255»:8080 to «0.0.0.0»/0.",
    "host«10.0.0.1»_out.log «010.000.000.001» «10.0.0.1»-«10.0.0.9»",
    "IP «10.0.0.1».22 > «10.0.0.2».51234: Flags",
    "q=from%20«10.0.0.1»%2C«10.0.0.2»",
    "like '%«209.9.9.9»%'",  // This could be %20 and 9.9.9.9, and the longer reading covers both.
    "app.2027.«10.0.0.1».log",
  ])
}

test "in a longer run of numbers, every four that could be an address are covered" {
  expect_finds(find, ["«01.07.10.0.0.1»", "«10.0.0.1.10.0.0.2»"])
}

test "other numbers are left alone" {
  expect_finds(find, [
    "", "1.2.3", "256.1.1.1", "1.2.3.256", "10.0.19045.1", "1.2.3.0004", "1..2.3.4", "100%", "%1",
  ])
}

test "IPv6 addresses are found in each of their forms" {
  expect_finds(find, [
    "«::1» «2001:db8::»/32 «fe80::1»%eth0 [«2001:DB8::8a2e:370:7334»]:443",
    "«2001:0db8:0000:0000:0000:ff00:0042:8329»:80 «::1»:54321",
    "«::ffff:192.0.2.1»:80 «64:ff9b:0:0:0:0:192.0.2.1»",
    "source:«2001:db8::1»: refused. inet6:«fe80::2». addr:«::1»",
    `"one\n«fe80::1»" q=%20«2001:db8::1»`,
  ])
}

test "times and names with colons are left alone" {
  expect_finds(find, [
    "12:34:56.789",
    "2027-01-07T08:58:27+01:00",
    "std::vector Foo::add a::bar x :: y",
    "1:2:3:4:5:6:7",
  ])
}

test "MAC addresses are found in each of their forms" {
  expect_finds(find, [
    "ether «00:1a:2b:3c:4d:5e», «00-1A-2B-3C-4D-5E». mac:«001a.2b3c.4d5e»",
    "MAC=«00:1a:2b:3c:4d:5e:00:1a:2b:3c:4d:5f:08:00» SRC",
    "00:1a:2b:3c:4d 550e8400-e29b-41d4-a716-446655440000",
  ])
}

test "every address that the library prints is found whole" (address: addr.Addr) {
  text = "at {address}, then"
  if "{address}" != "::" { expect marked(text, find(text)) == "at «{address}», then" }
}

table Piece    | text: Str {
  zero         | "0"
  group        | "fe80"
  colon        | ":"
  gap          | "::"
  three_groups | "1:2:3"
  four_numbers | "10.0.0.255"
  dot          | "."
}

test "every address that the library reads is found whole" (pieces: List<Piece>) {
  text = pieces.map(piece => piece.text).join("")
  found = marked(text, find(text))
  if addr.parse(text) is not none and text != "::" { expect found == "«{text}»" }
}

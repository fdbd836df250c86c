// An address has to be found with the same bytes wherever it stands, or it'd have two stand-ins.
import addr
import ./helpers { expect_extent }

const address_shapes: List<Text> = [
  "§",
  "\u{feff}§",
  "a,§,b",
  "a;§;b",
  "a\t§\tb",
  "a|§|b",
  "a\r\n§\r\nb",
  "to=§&n=2",
  "to = § # b",
  "to:§",
  "to: §.",
  "- §",
  "Ann <§>",
  "(§)",
  "[§]:443",
  "\{§}",
  "§/24",
  "§: refused",
  "§... b",
  "§?",
  "§!",
  "*§*",
  "`§`",
  "“§”",
  "§。",
  "to\u{a0}§\u{a0}b",
  `"§"`,
  `'§'`,
  `{"to":"§"}`,
  `{'to': ['§']}`,
  `<to>§</to>`,
  `<a to="§"/>`,
  `&lt;§&gt;`,
  `--to=§ --all`,
  `/users/§/files`,
  `C:\§\files`,
  "\u{1b}[1;32m§\u{1b}[0m",
]

fn expect_address(address: Str) {
  for shape in address_shapes { expect_extent(shape, address) }
}

test "an IP address has the same extent in each syntax" (address: addr.Addr) {
  if "{address}" != "::" { expect_address("{address}") }
}

test "a MAC address has the same extent in each syntax" (bytes: [u8; 6], is_upper: Bool) {
  pairs = bytes.map(byte => Int(byte).hex(2))
  fours = pairs.chunks(2).map(two => two.join(""))
  for mac in [pairs.join(":"), pairs.join("-"), fours.join(".")] {
    expect_address(if is_upper { mac.upper_ascii() } else { mac })
  }
}

table Word  | text: Str {
  plain     | "ann"
  number    | "163"
  capital   | "X"
  accented  | "jörg"
  combining | "jose\u{301}"
  cyrillic  | "иван"
  chinese   | "田中"
}

// What's between two words of an email address.
table Joint  | in_name: Str | in_domain: Str {
  dot        | "."          | "."
  underscore | "_"          | "-"
  plus       | "+"          | "."
  hyphen     | "-"          | "-"
  apostrophe | "'"          | "."
}

test "an email address has the same extent in each syntax" (
  name: List<(Word, Joint)>,
  domain: List<(Word, Joint)>,
  last: Word,
) {
  local = name.first_items(3).map(((word, joint)) => "{word.text}{joint.in_name}").join("")
  labels = domain.first_items(3).map(((word, joint)) => "{word.text}{joint.in_domain}").join("")
  for sign in ["@", "%40"] {
    expect_address("{local}{last.text}{sign}{labels}{last.text}.{each("com", "рф")}")
  }
}

import addr
import ./scan/helpers {
  expect_extent, expect_marks, expect_sets, in_container, mark, outside_marks, unmarked,
}

test "a URL's password doesn't make an email address of its host" {
  expect mark("db://ann:pw@db.example.com") == "db://ann:«pw»@db.example.com"
  expect mark("db://ann@example.com:pw@10.0.0.1") == "db://«ann@example.com»:«pw»@«10.0.0.1»"
}

test "every scanner is run, and each kind of secret is followed" {
  lines = [
    "pw=«setting»",
    "db://ann:«in-url»@db",
    "sent Bearer «0123456789abcdef»",
    "-----BEGIN PRIVATE KEY-----\n«AAAABBBB»\n-----END PRIVATE KEY-----",
    "«ann@example.com» «10.0.0.1» «fe80::1» «00:1a:2b:3c:4d:5e»",
  ]
  expect_marks([lines.join("\n")])
  text = unmarked(lines.join("\n"))
  expect secrets_to_follow(text).map(it => it.utf8_lossy())
    == ["setting", "in-url", "0123456789abcdef", "AAAABBBB"]
}

test "color codes don't hide a value, and are left as they are" {
  (green, off) = ("\u{1b}[1;32m", "\u{1b}[0m")
  expect mark("at {green}token{off}={green}abc{off} {green}ann@example.com{off} {green}fe80::1")
    == "at {green}token{off}={green}«abc»{off} {green}«ann@example.com»{off} {green}«fe80::1»"
}

test "nor does any other code that a terminal obeys" {
  sequences = ["(B", ")0", "[38:5:1m", "[?25h"].map(it => Text(it)) + (
    List.filled_by(26, i => "[2{Char(u8(i) + 'A')}")
      + List.filled_by(26, i => "[{Char(u8(i) + 'a')}")
  )
  for sequence in sequences {
    expected =
      "at §token§=§«abc»§ §«ann@example.com»§ §«fe80::1»§\n".replace("§", "\u{1b}{sequence}")
    expect_marks([expected, in_container(expected)])
  }
}

test "a color code still parts two words, and a secret that has one is followed without it" {
  text = "INFO§pw=«hunter22» «10.0.0.1»§555 «00:1a:2b:3c:4d:5e»§up".replace("§", "\u{1b}[0m")
  expect_marks([text])
  expect secrets_to_follow("INFO\u{1b}[0mpw=\"hun\u{1b}[0mter22\"").map(it => it.utf8_lossy())
    == ["hunter22", "hun\u{1b}[0mter22"]
}

test "a short secret is followed only with the codes that are beside it" {
  expect secrets_to_follow("pin=\"\u{1b}[31m123\u{1b}[m\"").map(it => it.utf8_lossy())
    == ["\u{1b}[31m123\u{1b}[m"]
}

const syntax_pieces: List<Text> = [
  "password",
  "Cookie",
  "value",
  "--token",
  "=",
  ":",
  "\"",
  "'",
  "\\",
  " ",
  "\n",
  "\r",
  "[",
  "]",
  "\{",
  "<",
  ">",
  "</",
  "<![CDATA[",
  "|",
  "- ",
  "://",
  "@",
  "%40",
  "%",
  "a.b",
  "é",
  "10.0.0.1",
  "::",
  "1",
  ".",
  "Bearer ",
  "Basic ",
  "-----BEGIN PRIVATE KEY-----",
  "\u{1b}[0m",
  "\u{feff}",
  "export ",
  "&",
  ";",
  ",",
  "}",
  "(",
  " #",
  "/*",
  "\n- value:",
  "\n  name: pw",
  "\"key\":\"pw\",",
  "<value>",
  "</value>",
  "<a key=",
  "<!--",
  "-->",
  "]]>",
  ";pw=",
  "&quot;",
  "SetEnv pw ",
  "login a ",
  "Private-Lines: 1",
  "Private-MAC:",
]

type SyntaxPiece = Int where 0 <= it < syntax_pieces.size

// `marked` panics if a span is outside the text, or cuts a character in two.
test "no mix of syntax breaks a scanner, or hides the address after it" (mix: List<SyntaxPiece>) {
  text = mix.map(at => syntax_pieces[at]).join("") + " ann@example.com"
  expect find(text).any(span => span.start <= text.size - 15 and span.end == text.size)
  _ = mark(text[..text.size - 16])
}

test "secrets of 6 to 2,048 bytes are followed, once each" {
  longest = "a".repeat(2048)
  text = "pin=12345\npin=123456\npin=123456\ndb://u:in-url@h\ntoken={longest}\ntoken={longest}a"
  expect secrets_to_follow(text).map(it => it.utf8_lossy()) == ["123456", longest, "in-url"]
}

test "each different secret takes its size and 32 bytes of the room that's given" {
  text = "pin=123456\npin=123456\npin=1234567\npin=1"
  expect secrets_to_follow(text, room: 77).size == 2
  expect secrets_to_follow(text, room: 76) fails TooManySecrets {}
}

// JSON strings

test "a value in JSON within a JSON string is hidden" {
  expect_marks([
    `{"body":"{\"password\":\"«a \\\"b\\n\\\\»\",\"pin\":«1234»,\"user\":\"ann\"}"}`,
    `{"body":"{\u0022token\u0022:\u0022«a b»\u0022,\u0022secrets\u0022:[«\"a]\"»]}"}`,
    `{"body":"{\"log\":\"a\\n«fe80::1» token=«b\\nc»\",\"in\":\"{\\\"pw\\\":\\\"«d»\\\"}\"}"}`,
    `body="{\"password\":\"«a \\\"b»\"}"`,
  ])
}

test "a value in a string ends with it, unless it goes on as in a plain log's later lines" {
  expect_marks([
    `{"a":"x\nCookie: «b=\"c\"»","pin":«1»,"d":"x\npassword: ","e":"\npw=\"«cut»","f":"g"}`,
    `{"a":"x\npassword:\n","b":"  «c»\n","d":"e\n"}`,
    `{"a":"x\npassword:\n","b":"  c\t","d":"secret=«e \\\n","f":"g»\n"}`,
    `{"log":"{\"password\":\"«ab"}` + "\n" + `{"log":"cd»\"}\n"}`,
    `["secrets = [«'a',\n","'b'»]\n"]`,
    `["secrets = [\n","«'a'»\n","]\n"]`,
    `["secrets = [\n","«'a'\t»","]\t"]`,
    `{"log":"-----BEGIN PRIVATE KEY-----\n«"}{"log":"AAAA\n"}{"log":"»-----END PRIVATE KEY-----"}`,
  ])
}

test "a string begins a line if it ends with a line break, as in a container's log" {
  expect_marks([
    `{"log":"DB_PASSWORD=«two words»\n"} {"log":"requirepass «hunter2»\r\n"}`,
    `{"msg":"password changed","tabbed":"password\tchanged"}`,
  ])
}

test "an escape doesn't end a value that began outside its string" {
  expect_marks([
    `{"password":"«\"\" a\n\\»","\"pin\"":«1»,"secrets":[«"a\"]","b\n"»],"port":80}`,
    `{"name":"API\u005fKEY","value":"«a\nb»","Authorization":"Bearer\u0020«a\/b»"}`,
    `secret='«{"a":"it\u0027s"}»' token=«a,"b\tc\nd"» port=80`,
    "secrets:\n  «" + `"a": "b\nc"` + "\n  d: e»\nport: 80",
  ])
}

test "a URL's password is hidden with an escaped angle bracket in it, and not with one after it" {
  expect_marks([
    `{"body":"{\"db\":\"db://app:«a\u003cb\u003e»@db\"}"}`,
    `{"a":"\u003cdb://app:«pw»@db\u003e,«ann@example.com»"}`,
    `["\u003chttp://a:[REDACTED]@example.com»","\u003chttp://a\u003e,mailto:«ann@example.com»"]`,
  ])
}

test "an escaped backslash starts no escape" {
  expect_marks([`{"a":"CORP\\«nina@example.com» token=«C:\\new\\u0020b\\»"}`])
}

test "a string is read past the color codes around it, and up to where it's cut short" {
  expect_marks([
    "\{\"log\"\u{1b}[0m: \u{1b}[32m" + `"a\ntoken=«b»\n"` + "\u{1b}[0m}",
    `{"log":"a\ntoken=«b»\u00`,
    `{"token":"«a\nb\u00»`,
  ])
}

test "a secret's length is that of its characters, and it's followed in both spellings" {
  longest = "é".repeat(1024)
  text = `{"pin":"\u00e9\u00e9","token":"a\u0026bcde","pw":"@"}`.replace("@", `\u00e9`.repeat(1024))
  expect secrets_to_follow(text).map(it => it.utf8_lossy()) == ["a&bcde", `a\u0026bcde`, longest]
}

// One value in each syntax

const address_shapes: List<Text> = [
  "§",
  "\u{feff}§",
  "a,§,b",
  "a;§;b",
  "a\t§\tb",
  "a|§|b",
  "a\r\n§\r\nb",
  "to=§&n=2",
  "to = § # b",
  "to:§",
  "to: §.",
  "- §",
  "Ann <§>",
  "(§)",
  "[§]:443",
  "\{§}",
  "§/24",
  "§: refused",
  "§... b",
  "§?",
  "§!",
  "*§*",
  "`§`",
  "“§”",
  "§。",
  "to\u{a0}§\u{a0}b",
  `"§"`,
  `'§'`,
  `{"to":"§"}`,
  `{'to': ['§']}`,
  `<to>§</to>`,
  `<a to="§"/>`,
  `&lt;§&gt;`,
  `--to=§ --all`,
  `/users/§/files`,
  `C:\§\files`,
  "\u{1b}[1;32m§\u{1b}[0m",
]

fn expect_address(address: Str) {
  for shape in address_shapes { expect_extent(shape, address) }
}

test "an IP address has the same extent in each syntax" (address: addr.Addr) {
  if "{address}" != "::" { expect_address("{address}") }
}

test "a MAC address has the same extent in each syntax" (bytes: [u8; 6], is_upper: Bool) {
  pairs = bytes.map(byte => Int(byte).hex(2))
  fours = pairs.chunks(2).map(two => two.join(""))
  for mac in [pairs.join(":"), pairs.join("-"), fours.join(".")] {
    expect_address(if is_upper { mac.upper_ascii() } else { mac })
  }
}

table Word  | text: Str {
  plain     | "ann"
  number    | "163"
  capital   | "X"
  accented  | "jörg"
  combining | "jose\u{301}"
  cyrillic  | "иван"
  chinese   | "田中"
}

// What's between two words of an email address.
table Joint  | in_name: Str | in_domain: Str {
  dot        | "."          | "."
  underscore | "_"          | "-"
  plus       | "+"          | "."
  hyphen     | "-"          | "-"
  apostrophe | "'"          | "."
}

test "an email address has the same extent in each syntax" (
  name: List<(Word, Joint)>,
  domain: List<(Word, Joint)>,
  last: Word,
) {
  local = name.first_items(3).map(((word, joint)) => "{word.text}{joint.in_name}").join("")
  labels = domain.first_items(3).map(((word, joint)) => "{word.text}{joint.in_domain}").join("")
  for sign in ["@", "%40"] {
    expect_address("{local}{last.text}{sign}{labels}{last.text}.{each("com", "рф")}")
  }
}

// How a syntax writes the characters that it reserves. Without quotes, it can't.
// `in_string` is for a value that shares its quotes with its name.
type Quoting = bare | backslashed | in_string | doubled | entities

table Setting | shape: Str                                    | quoting: Quoting | reserved: Str {
  env         | "A=1\nDB_PASSWORD=§\nB=2"                     | :bare            | ""
  ini         | "[db]\r\npassword = § \r\nport = 80"          | :bare            | ""
  yaml        | "db:\n  password: § # old\n  port: 80"        | :bare            | ""
  yaml_block  | "password: |\n  §\nport: 80"                  | :bare            | ""
  yaml_pair   | "- name: DB_PASSWORD\n  value: §\n- name: A"  | :bare            | ""
  header      | "> Cookie: §\r\n> Accept: */*"                | :bare            | ""
  redis       | "requirepass §\nport 80"                      | :bare            | " "
  logfmt      | "09:00 login password=§ user=ann"             | :bare            | " "
  flag        | "run --password § --all"                      | :bare            | " "
  call        | "Login(user=ann, password=§, tries=2)"        | :bare            | " "
  query       | "GET /a?n=1&token=§&page=2 HTTP/1.1"          | :bare            | " &"
  connection  | "Server=db;Password=§;User Id=ann"            | :bare            | ";"
  spaced      | "Server=db; Password=§; User Id=ann"          | :bare            | ";"
  shell       | `docker run -e 'DB_PASSWORD=§' app`           | :bare            | "'"
  env_list    | `{"Env":["A=1","DB_PASSWORD=§","B=2"]}`       | :in_string       | `"`
  collector   | `{"log":"  password: §","n":1}`               | :in_string       | `"`
  systemd     | `Environment="DB_PASSWORD=§" "B=2"`           | :in_string       | `"`
  url         | "at db://app:§@db:5432/app now"               | :bare            | ` "<>`
  mysql       | "DSN=app:§@tcp(db:3306)/shop"                 | :bare            | " "
  socket      | `{"at":"09:00","dsn":"app:§@unix(/a.sock)/"}` | :bare            | ` "\`
  cdata       | `<secret><![CDATA[§]]></secret>`              | :bare            | ""
  json        | `{"user":"ann","password":"§","port":80}`     | :backslashed     | `"`
  toml        | "password = \"§\" # old\nport = 80"           | :backslashed     | `"`
  python      | `{'password': '§', 'port': 80}`               | :backslashed     | "'"
  php         | `define('DB_PASSWORD', '§');`                 | :backslashed     | "'"
  sql         | `ALTER USER app WITH PASSWORD '§' LOGIN;`     | :doubled         | "'"
  element     | `<user>ann</user><password>§</password>`      | :entities        | "<&"
  entry       | `<entry key="password">§</entry>`             | :entities        | "<&"
  property    | `<name>password</name><value>§</value>`       | :entities        | "<&"
  plist       | "<key>Password</key>\n<string>§</string>"     | :entities        | "<&"
  wrapped     | `<a name='Password'><value>§</value></a>`     | :entities        | "<&"
  indexed     | "api_keys[0]=§\nport=80"                      | :bare            | " "
  makefile    | "PASSWORD ?= §\nPORT = 80"                    | :bare            | " "
  commented   | "rootpw § # old"                              | :bare            | " "
  attribute   | `<add key="Password" value="§"/>`             | :entities        | `<&"`
  wordpress   | `define( 'DB_PASSWORD', '§' );`               | :backslashed     | "'"
  netrc       | "machine a\n  login ann password §"           | :bare            | " "
  apache      | "SetEnv DB_PASSWORD §\nSetEnv PORT 80"        | :bare            | " "
  nginx       | "fastcgi_param DB_PASSWORD §;"                | :bare            | " "
  remarked    | "requirepass § #prod"                         | :bare            | " "
  command     | `{"Cmd":["run","--password","§","--all"]}`    | :backslashed     | `"`
  arguments   | `['run', '--password', '§']`                  | :backslashed     | "'"
  yaml_list   | "- --password\n- §\n- --all"                  | :bare            | ""
  continued   | "run --password \\\n  § \\\n  --all"          | :bare            | " "
  object      | `{"value":"§","type":"s","name":"db/token"}`  | :backslashed     | `"`
  yaml_item   | "- value: §\n  name: DB_PASSWORD\n- name: A"  | :bare            | ""
  reversed    | `<add value="§" type="s" key="Password"/>`    | :entities        | `<&"`
  children    | `<a><value>§</value><key>pwd</key></a>`       | :entities        | "<&"
  own_text    | `<entry type="s" key="password">§</entry>`    | :entities        | "<&"
  odbc        | `Server=db;Pwd={§};Encrypt=yes`               | :doubled         | "}"
  odbc_last   | `<a>Server=db; Pwd={§}</a>`                   | :doubled         | "}"
  web_config  | `<a b="Server=db;Password=§;User Id=ann"/>`   | :entities        | `<&";\`
  web_quoted  | `<a b="S=db;Password=&quot;§&quot;;n=1"/>`    | :entities        | `<&"`
}

fn Setting.spell(self, value: Str) -> Text? {
  var out = ""
  for char in value.chars {
    is_reserved = @reserved.contains("{char}")
    out.add(match @quoting {
      :backslashed | :in_string if is_reserved or char == '\\' => "\\{char}"
      :doubled if is_reserved => "{char}{char}"
      :entities if is_reserved => "&#{Int(char)};"
      :bare if is_reserved => return none
      else => "{char}"
    })
  }

  out
}

const alphabet = "xZ7é😀 !\"#$%&'()*+,-./:;<=>?@[\\]^_`\{|}~".char_list()

type Character = Int where 0 <= it < alphabet.size

fn text_of(characters: [Character]) -> Text { characters.map(at => "{alphabet[at]}").join("") }

// Returns whether a value has something that ends it, by the rules in NOTES.md or the syntax's own.
fn Setting.ends_early(self, value: Str) -> Bool {
  match self {
    :env | :ini | :yaml | :yaml_pair | :yaml_item | :shell | :env_list | :collector | :systemd =>
      value.contains(" # ") or value.split(' ').list()[1..].any(is_pair)
    :yaml_list => value.contains(" #")
    :url => value.contains("://") or value.split('?').list()[1..].any(is_pair)
    :mysql => [`{"`, `["`, `,"`, `":"`].any(it => value.contains(it))
    :cdata => value.contains("]]>")
    :sql => value.contains(`\'`)
    else => false
  }
}

fn is_pair(word: Str) -> Bool {
  (name, value) = word.cut('=')
  not name.is_empty()
    and name.chars.all(char => "xZ7_-.".contains("{char}"))
    and value?.get(0) is some(first)
    and first is not '=' | ';'
}

test "a setting's value has the same extent in each syntax, whatever is inside it" (
  inside: List<Character>,
) {
  value = "x{text_of(inside)}x"
  for setting in Setting.all {
    if setting.ends_early(value) { continue }
    written = setting.spell(value) else continue

    // Such a password is followed along with its braces, so it's hidden with them.
    if setting is :odbc | :odbc_last and written.size is 4 | 5 and not written.has(';') {
      expect_extent(setting.shape.replace("</a>", "").replace(`{§}`, "§"), "\{{written}}")
    } else {
      expect_extent(setting.shape, written)
    }
  }
}

test "a color code inside a value is hidden with it, and one before or after it stays" {
  value = "§«hun§ter§22»§".replace("§", each("\u{1b}[m", "\u{1b}[01;31m\u{1b}[K"))
  for setting in Setting.all {
    expected = setting.shape.replace("§", value) + "\n"
    expect_marks([expected, in_container(expected)])
  }
}

// In these, more than the value at the § is hidden.
const crowded_shapes: List<Text> = [
  "password=§&user=ann",
  "09:00 body: password=§&user=ann",
  "Pwd=§;User Id=ann",
  "token=§ was refused",
  "token: §, which was refused",
  "Cookie: sessionid=§; theme=dark",
  "Cookie: theme=dark; sessionid=§",
  "secret=https://example.com/?token=§&n=2",
  `{"api_keys": ["first", "§"]}`,
  `{"Authorization":["Basic §"]}`,
  "passwords = [\n  '§',\n]",
  "\{DSN:app:§@tcp(db:3306)/shop}",
  "09:00,app:§@tcp(db)/shop",
]

const token_bytes = "aZ7-_+/"

type TokenByte = Int where 0 <= it < token_bytes.size

test "a secret is followed by its own bytes, whatever it's set in" (inside: List<TokenByte>) {
  secret = "xxx{inside.first_items(99).map(at => "{Char(token_bytes[at])}").join("")}xxx"
  for shape in Setting.all.map(it => Text(it.shape)) + crowded_shapes {
    plain = shape.replace("§", secret) + "\n"
    for file in [in_container(plain), plain] { expect_sets(file, secret) }
  }
}

test "a URL's password may begin as a port or end as a host does" (inside: List<Character>) {
  for (before, after) in [("80", "x"), ("80/", "x"), ("80,", "x"), ("x@x", "/x"), ("x@x", "#x")] {
    value = before + text_of(inside) + after
    if not Setting.url.ends_early(value) {
      expect_extent(Setting.url.shape, Setting.url.spell(value) else continue)
    }
  }
}

test "a MySQL password is hidden and followed, whatever comes before its address" (
  before: List<Character>,
) {
  text = "{text_of(before)}app:hunter22@{each("tcp", "unix")}(db)/shop"
  expect not outside_marks(mark(text)).contains("hunter22")
  expect secrets_to_follow(text).has("hunter22".bytes)
}

test "a value in quotes may begin and end with anything" (characters: List<Character>) {
  if characters.is_empty() { return }
  for setting in Setting.all.filter(it => it.quoting is :backslashed) {
    if setting is :command | :arguments and text_of(characters).starts_with("--") { continue }
    expect_extent(setting.shape, setting.spell(text_of(characters)) else panic("it can be escaped"))
  }
}

test "a value's first or last character may be taken for syntax, but the rest is hidden" {
  setting = each(Setting.all)
  before = setting.shape.cut_text("§").0
  for first in alphabet {
    for last in alphabet {
      text = setting.shape.replace("§", setting.spell("{first}core{last}") else continue)
      start = before.size + (text[before.size..].find_bytes("core") else panic("it was put there"))
      expect find(text).any(span => span.start <= start and start + 4 <= span.end)
    }
  }
}

test "a value goes on past a quote that a shell spells out, or that a log doesn't escape" {
  expect_marks([
    `export PASSWORD='«it'\''s mine»' PORT=80`,
    `run --password '«it'"'"' s»' --all`,
    `login password='«it's mine»' user='ann'`,
    `password="«ab"cd ef»", user="ann"`,
  ])
}

test "a quote in a value doesn't end it, however it's spelled" (
  before: List<Character>,
  after: List<Character>,
) {
  (first, second) = ("x{text_of(before)}x", "x{text_of(after)}x")
  if "{first}{second}".has('\'') { return }  // Each spelling below supplies the quote.
  for quote in [`'\''`, `'"'"'`, "'", "''", `\'`, `\''`] {
    expect_extent("run --password '§' --all", first + quote + second)
  }
}

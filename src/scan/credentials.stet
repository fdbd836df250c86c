// Finds the secrets that are known by their shape, and have no setting's name in front of them.
import ../spans { Span }
import ./bare_values
import ./characters { blanks, digits, line_breaks, masked, spaces }
import ./extents { Extent }
import ./json_strings

const ends_url = ascii_set(" \t\r\n\"<>")
const ends_user = ascii_set(" \t\r\n\"<>/?#:[")
const ends_host = ascii_set("/?#")
const web_schemes: List<Text> = ["http", "https", "ws", "wss"]
const mysql_networks: List<Text> = ["@tcp(", "@unix("]
const ends_mysql_host = ascii_set(" \t\r\n\")@")

const token_bytes = ascii_set_where(
  c => c is 'a'..='z' | 'A'..='Z' | '0'..='9' | '-' | '.' | '_' | '~' | '+' | '/' | '='
)

// Finds the password of `postgres://[REDACTED]@db`. Each span ends at the @.
pub fn find_in_urls(text: [u8]) -> List<Span> {
  find_after_schemes(text, (_, url) => password_in(url))
}

// Finds what may be a password, though it could be a port and a path, as in `db://ann:80/x@db`.
// The web's URLs are left out, since they seldom have a password, and often an @ in their path.
pub fn find_doubtful_in_urls(text: [u8]) -> List<Span> {
  find_after_schemes(text, (before, url) => {
    is_web = web_schemes.any(scheme => before.ends_with_no_case_ascii(scheme))
    if is_web { none } else { longest_password_in(url) }
  })
}

// `read` gets what's before each `://`, and the URL after it. A masked byte ends a URL, unless that
// would leave out a password that has it.
fn find_after_schemes(text: [u8], read: fn([u8], [u8]) -> Span?) -> List<Span> {
  var found = List<Span>()
  marks = text.find_all_bytes("://")
  for index, mark in marks {
    from = mark + 3
    rest = text[from..marks.get(index + 1) else text.size]
    url = rest[..rest.find_in_or_end(ends_url)]
    password = read(text[..mark], url.cut(masked).0) else read(text[..mark], url) else continue
    found.push(Span { start: from + password.start, end: from + password.end, kind: :secret })
  }

  found
}

fn password_start(url: [u8]) -> Size? {
  colon = try url.find_in(ends_user)
  if url[colon] != ':' or url[..colon].has(masked) { none } else { colon + 1 }
}

// Runs to the last @ before the query.
fn longest_password_in(url: [u8]) -> Span? {
  start = try password_start(url)
  query = url.find_all_bytes("?").first_where(at => bare_values.begins_pair(url, at + 1))
  Extent { start, end: try url[..query else url.size].find_last('@') }.span()
}

// `url` begins after the `://`.
fn password_in(url: [u8]) -> Span? {
  start = try password_start(url)
  port_end = url.skip(start, digits)
  if port_end > start and url.get(port_end) is some('/' | '?' | '#' | ',' | characters.masked) {
    return none
  }

  // People leave a password's own @ or / unescaped, so it runs to the last @ before the path.
  first_sign = start + try url[start..].find('@')
  host_end = first_sign + url[first_sign..].find_in_or_end(ends_host)
  Extent { start, end: try url[..host_end].find_last('@') }.span()
}

// Finds the password of `[REDACTED]@tcp(db)`. The user's colon is taken to be the address's
// first. It may be a later one, as in `DSN:[REDACTED]@tcp(db)`, so what follows the last is found
// too.
pub fn find_in_mysql_addresses(text: [u8]) -> List<Span> {
  var found = List<Span>(), floor = 0
  for end in text.find_all_bytes("@") {
    if not mysql_networks.any(network => text[end..].starts_with(network)) { continue }
    start = mysql_address_start(text, floor, end)
    floor = end + 1 + text[end + 1..].find_in_or_end(ends_mysql_host)

    colons = text[start..end].find_all_bytes(":").map(at => start + at)
    first = colons.first_where(at => not text[at..].starts_with("://")) else continue
    for colon in [first, colons[colons.size - 1]] {
      if Extent { start: colon + 1, end }.span() is some(span) { found.push(span) }
    }
  }

  found
}

// An address begins after a space, or with its JSON string, and not before `floor`.
fn mysql_address_start(text: [u8], floor: Size, end: Size) -> Size {
  for at in reverse floor..end {
    if spaces.has(text[at]) or (text[at] == '"' and json_strings.opens_string(text[..at])) {
      return at + 1
    }
  }

  floor
}

// Finds a token after `Bearer`, outside a header. A short one is more likely a word of a sentence.
pub fn find_bearer_tokens(text: [u8]) -> List<Span> {
  text.find_all_bytes("Bearer ").filter_map(at => {
    start = text.skip(at + "Bearer".size, blanks)
    end = text.skip(start, token_bytes)
    if end - start >= 16 { Span { start, end, kind: :secret } } else { none }
  })
}

// Finds what's between the markers of a PEM, PGP, SSH2 or PuTTY private key. A key that has no end
// marker takes the rest of the text.
pub fn find_private_keys(text: [u8]) -> List<Span> {
  keys = find_armored_keys(text, "-----BEGIN ", "-----", "-----END ")
    + find_armored_keys(text, "---- BEGIN SSH2 ", "----", "---- END ")
    + find_putty_keys(text)
  keys.filter_map(key => key.trimmed(text).span())
}

// A key's label is between `begin` and `dashes`.
fn find_armored_keys(text: [u8], begin: Str, dashes: Str, end: Str) -> List<Extent> {
  var found = List<Extent>(), at = 0
  while text[at..].find_bytes(begin) is some(offset) {
    label_start = at + offset + begin.size
    at = label_start + (text[label_start..].find_bytes(dashes) else break)
    if not text[label_start..at].contains("PRIVATE KEY") { continue }

    start = at + dashes.size
    at = start + (text[start..].find_bytes(end) else text.size - start)
    found.push(Extent { start, end: at })
  }

  found
}

fn find_putty_keys(text: [u8]) -> List<Extent> {
  var found = List<Extent>(), at = 0
  while text[at..].find_bytes("Private-Lines:") is some(offset) {
    at = text.skip(at + offset + "Private-Lines:".size, blanks)
    start = text.skip(at, digits)
    if start == at { continue }

    (key, mac) = text[start..].cut_bytes("Private-MAC:")
    at = start + key.size
    last_break = if mac is none { none } else { key.find_last_where(byte => line_breaks.has(byte)) }
    found.push(Extent { start, end: start + (last_break else key.size) })
  }

  found
}

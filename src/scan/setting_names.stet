// Reads a setting's name, and decides from it whether its value is sensitive.
import ./characters { blanks, digits, masked, name_bytes }
import ./quotes

const masks = ascii_set_where(c => c == masked)

// These count wherever they are in a word, as in PGPASSWORD.
const telling_parts: List<Text> = [
  "password", "passwd", "passphrase", "passcode", "secret", "credential", "apikey", "accesskey",
  "privatekey", "authtoken", "accesstoken", "apitoken", "csrftoken", "sessionid", "sessid",
  "requirepass", "masterauth", "refreshtoken", "sessiontoken", "keydata",
]

// These count only as whole words, so that `bypass` and `tokenizer` don't.
const telling_words: Set<Text> = Set.of([
  "pass", "pwd", "pw", "psk", "pin", "token", "jwt", "salt", "signature", "sig", "creds", "otp",
  "authorization", "cookie", "cookies", "rootpw", "bindpw", "dbpass",
])

// A name that ends in one of these describes a secret and doesn't hold it.
const describing_words: Set<Text> = Set.of([
  "file", "path", "dir", "name", "type", "length", "size", "count", "ttl", "timeout", "expiry",
  "expires", "expiration", "lifetime", "age", "days", "seconds", "enabled", "required", "policy",
  "algorithm", "authentication", "endpoint",
])

// Any other kind of key is taken to be secret.
const open_keys: Set<Text> = Set.of([
  "public", "pub", "primary", "foreign", "unique", "duplicate", "cache", "sort", "partition",
  "routing", "idempotency",
])

// These make `key` a secret's name, though a space parts them from it.
const secret_keys: List<Text> = ["api", "secret", "access", "private", "encryption", "license"]

// A word that may be a setting's name.
pub data Name { word: Str, start: Size, end: Size }

pub fn Name.is_quoted(self, text: [u8]) -> Bool { quotes.starting_at(text, @end) is not none }

pub fn next(text: [u8], from: Size) -> Name? {
  starting_at(text, from + try text[from..].find_in(name_bytes))
}

pub fn starting_at(text: [u8], start: Size) -> Name? {
  word_end = text.skip(start, name_bytes)
  if word_end == start { return none }
  word = text[start..word_end].utf8() else panic("a name is ASCII")

  // An escaped quote, as in `"\"pin\"": 1`, doesn't part a name from its value.
  Name { word, start, end: text.skip(skip_index(text, word_end), masks) }
}

// Skips the index of `api_keys[0]=`, but not the process id of `passwd[80]:`.
fn skip_index(text: [u8], at: Size) -> Size {
  if text.get(at) != '[' { return at }
  end = text.skip(at + 1, digits)
  is_index = text.get(end) == ']' and text.get(text.skip(end + 1, blanks)) == '='
  if is_index { end + 1 } else { at }
}

pub fn is_sensitive(name: Str) -> Bool {
  parts = words(name)
  last = parts.last() else return false
  if describing_words.has(last) { return false }
  if parts.any(word => telling_words.has(word)) { return true }
  if parts.size > 1 {
    before_last = parts[parts.size - 2]
    if (last == "key" or last == "keys") and not open_keys.has(before_last) { return true }
  }

  joined = parts.join("")
  last == "auth" or telling_parts.any(part => joined.contains(part))
}

// Returns whether this name's value, which begins at `start`, is a secret where it stands.
pub fn Name.sets_secret(self, text: [u8], start: Size) -> Bool {
  match @word {
    // Outside a URL's query, this is more often a map's key.
    "key" => text.get(@start - 1) is some('?' | '&')
    // This also names loggers and whole sections, whose settings are judged by their own names.
    "auth" => text.get(@end) == '=' or quotes.starting_at(text, start) is not none
    else => is_sensitive(@word)
  }
}

// Returns whether these two are a name such as `API Key`.
pub fn is_spaced_key(text: [u8], first: Name, second: Name) -> Bool {
  second.word.equals_no_case_ascii("key")
    and text[first.end..second.start] == " ".bytes
    and secret_keys.any(kind => first.word.equals_no_case_ascii(kind))
}

// Returns whether the name is of an HTTP header, whose value may have spaces in it.
pub fn is_header(name: Str) -> Bool {
  name.ends_with_no_case_ascii("authorization") or name.ends_with_no_case_ascii("cookie")
}

// Splits `db.adminPassword2`, `DB_ADMIN_PASSWORD` and the like into words in lower case.
fn words(name: Str) -> List<Text> {
  bytes = name.bytes
  var found = List<Text>(), start = 0
  for at in 0..=bytes.size {
    is_letter = at < bytes.size and bytes[at].is_letter()
    if is_letter and not begins_camel_word(bytes, at) { continue }
    if start < at { found.push(name[start..at].lower_ascii()) }
    start = if is_letter { at } else { at + 1 }
  }

  found
}

// The capital that begins a word is after a small letter, or before one as in `APIKey`.
fn begins_camel_word(name: [u8], at: Size) -> Bool {
  name[at] is 'A'..='Z'
    and (name.get(at - 1) is some('a'..='z') or name.get(at + 1) is some('a'..='z'))
}

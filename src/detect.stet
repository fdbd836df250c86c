// Runs all the scanners over a text. Each escape in a JSON string counts as its character.
import ./scan/credentials
import ./scan/emails
import ./scan/networks
import ./scan/json_settings
import ./scan/json_strings
import ./scan/unescaped { Escape, Unescaped }
import ./spans { Span }

const color_parameters = ascii_set("0123456789;")
const angle_brackets = ascii_set("<>")

// The spans may overlap. Of two that are the same, the earlier one gives the stand-in its label.
pub fn find(text: Str) -> List<Span> {
  unescaped = unescape(text)
  var plain = without_colors(unescaped.text)
  var found = find_secrets(plain, unescaped)

  // Otherwise `ann:hunter2@db.example` would have an email address that takes in its host.
  for password in find_in_urls(plain, unescaped) { plain[password.end] = ' ' }
  found.append(emails.find(plain))
  found.append(networks.find(plain))
  found.map(span => unescaped.as_written(span))
}

// Runs a search for known strings on the text as it reads. It's also run on the text as it's
// written, since the same bytes may have been found as a secret where they weren't JSON's.
pub fn search(text: Str, find_known: fn(Str, [Escape]) -> List<Span>) -> List<Span> {
  unescaped = unescape(text)
  if unescaped.escapes.is_empty() { return find_known(text, []) }

  find_known(unescaped.text, []).map(span => unescaped.as_written(span))
    + find_known(text, unescaped.escapes)
}

// Returns the secrets that are to be hidden wherever else they are in the ticket, as when a log
// repeats a password from a settings file. To hide a shorter one, such as `1` or `true`, everywhere
// would wreck the logs and give it away. A longer one could make the search slow.
pub fn secrets_to_follow(text: Str) -> List<List<u8>> {
  unescaped = unescape(text)
  var secrets = Set<List<u8>>()
  for span in find_secrets(without_colors(unescaped.text), unescaped) {
    if not (6 <= span.end - span.start <= 2048) { continue }
    secrets.add(copy unescaped.text.bytes[span.start..span.end])

    // Its escaped spelling may be repeated too, where that isn't taken for JSON.
    written = unescaped.as_written(span)
    if span.end - span.start < written.end - written.start <= 2048 {
      secrets.add(copy text.bytes[written.start..written.end])
    }
  }

  secrets.keys()
}

fn unescape(text: Str) -> Unescaped {
  Unescaped(text, json_strings.find_escaped(without_colors(text)))
}

fn find_secrets(plain: [u8], unescaped: Unescaped) -> List<Span> {
  json_settings.find(plain, unescaped)
    + find_in_urls(plain, unescaped)
    + credentials.find_bearer_tokens(plain)
    + credentials.find_private_keys(plain)
}

// An escaped < or > may be around a URL, or in its password.
fn find_in_urls(plain: [u8], unescaped: Unescaped) -> List<Span> {
  credentials.find_in_urls(unescaped.mask(plain, angle_brackets))
}

// Puts spaces over a terminal's color codes, which would part a name from its value, or be taken
// for the start of an address.
fn without_colors(text: [u8]) -> List<u8> {
  var plain = copy text
  for start in text.find_all_bytes("\u{1b}[") {
    last = text.skip(start + 2, color_parameters)
    if text.get(last) is some('m' | 'K') {
      for at in start..=last { plain[at] = ' ' }
    }
  }

  plain
}

import ./scan/drawn_logs { Color, Colored, Frame, join_lines, LineFragment }
import ./scan/helpers { find_all, is_hidden, nothing_known }
import ./scan/json_strings
import ./scrubber { known_with, ticket_with }

test "a harmless address stays hidden just where a secret or a term overlaps it" {
  (file, expected) = each(
    ("pin=::1\nping ::1", "pin=[SECRET-1]\nping ::1"),  // too short to be followed
    ("p\u{1b}[1min=::1\nping ::1", "p\u{1b}[1min=[SECRET-1]\nping ::1"),
    (`["a\npin=::1","a\n::1"]`, `["a\npin=[SECRET-1]","a\n::1"]`),
    ("db://fe80::1@db fe80::1", "db://[IP-1]@db fe80::1"),  // Its password is `:1`.
    ("pw=github\ngit@github.com", "pw=[SECRET-1]\n[EMAIL-2]"),
    ("nina@example.com ninagit@github.com", "[EMAIL-1] [EMAIL-2]"),
    ("nina\u{1b}[m ::1 GIT@github.com", "[TERM-1]\u{1b}[m ::1 [EMAIL-3]"),
  )
  addresses = ["::1", "fe80::1", "git@github.com", "nina@example.com"]
  var ticket = ticket_with(file, Shown { harmless: Set.of(addresses.map(it => copy it.bytes)) })
  expect ticket.copy_of(file) == expected
}

// The same lines in a plain file and in a JSON string, and each of those with colors.
fn with_and_without_colors(
  mix: [LineFragment],
  colors: [(u8, Color)],
  style: u16,
  frame: Frame,
) -> List<Text> {
  lines = join_lines(mix)
  colored = Colored.of(lines, colors).text
  [lines, colored].flat_map(it => [copy it, frame.around(it, style)])
}

test "a release swaps a stand-in for its own value, unless it has a term, and changes no other" (
  mix: List<LineFragment>,
  colors: List<(u8, Color)>,
  style: u16,
  frame: Frame,
  picks: u16,
) {
  for file in with_and_without_colors(mix, colors, style, frame) {
    known = known_with(file)
    var before = ticket_with(file), released = Set<List<u8>>()
    var expected = before.copy_of(file)
    for value, stand_in in before.given_out() {
      if (picks >> (stand_in.number % 16)) & 1 == 0 { continue }
      released.add(value)
      if not has_term(value.utf8_lossy(), known) {
        expected = expected.replace(stand_in.text(), value.utf8_lossy())
      }
    }

    var after = ticket_with(file, Shown { released })
    expect after.copy_of(file) == expected
    expect after.scrubber.unsaved == before.scrubber.unsaved
  }
}

test "no term can be read in a copy, though every value is released and harmless" (
  mix: List<LineFragment>,
  colors: List<(u8, Color)>,
  style: u16,
  frame: Frame,
) {
  for file in with_and_without_colors(mix, colors, style, frame) {
    var ticket = ticket_with(file)
    _ = ticket.copy_of(file)
    values = Set.of(ticket.given_out().keys())
    var showing = ticket_with(file, Shown { released: values, harmless: values })
    scrubbed = showing.copy_of(file)
    var read = Unescaped(scrubbed, json_strings.find_escaped(scrubbed)).text
    for color in Color.all.reversed() { read = read.replace(color.text, "") }
    for text in [scrubbed, read] {
      expect not text.contains("nina") and not text.contains("MÜLLER")
    }
  }
}

test "a harmless address shows no secret that the scanners find, with or without colors" (
  mix: List<LineFragment>,
  colors: List<(u8, Color)>,
) {
  file = join_lines(mix, "::1")
  colored = Colored.of(file, colors)
  found = find_all(colored.text)
  harmless = Set.of(found.map(span => copy colored.text.bytes[span.start..span.end]))
  hidden = Shown { harmless }.find(colored.text, nothing_known()).hidden
  for secret in detect.find(file).filter(span => span.kind is :secret) {
    expect every at in secret.start..secret.end { is_hidden(hidden, colored.places[at]) }
  }
}

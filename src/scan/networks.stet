// Finds IPv4, IPv6 and MAC addresses. A port, a prefix length or a zone isn't part of one.
import ../spans { Span }
import ./characters { digits, hex_digits }

pub fn find(text: [u8]) -> List<Span> { find_macs(text) + find_ipv6(text) + find_ipv4(text) }

// IPv4

// Anything but a digit may touch one, as in `host10.0.0.1_out.log`.
fn find_ipv4(text: [u8]) -> List<Span> {
  var found = List<Span>(), at = 0
  while at < text.size {
    start = ipv4_candidate(text, at)
    if start == text.size { break }
    at = text.skip(start, digits)
    end = ipv4_end(text, start) else continue
    found.push(Span { start, end, kind: :ip })

    // One more number is a port, as tcpdump writes it. With two or more, any four in a row could be
    // the address, so the scan goes on from the second.
    after_port = dotted_number_end(text, end) else end
    if dotted_number_end(text, after_port) is none and not follows_number(text, start) {
      at = after_port
    }
  }

  found
}

// Returns where the next number begins. In a URL, the 20 of `%2010.0.0.1` isn't part of it.
fn ipv4_candidate(text: [u8], from: Size) -> Size {
  start = from + text[from..].find_in_or_end(digits)
  is_escaped = start > 0 and text[start - 1] == '%' and ipv4_end(text, start + 2) is not none
  if is_escaped and ipv4_end(text, start) is none { start + 2 } else { start }
}

fn follows_number(text: [u8], at: Size) -> Bool {
  at >= 2 and text[at - 1] == '.' and text[at - 2].is_digit()
}

fn dotted_number_end(text: [u8], at: Size) -> Size? {
  if is_at(text, at, ".") and is_at(text, at + 1, digits) {
    text.skip(at + 1, digits)
  } else {
    none
  }
}

// Returns the end of the four numbers at `start`. They may be padded with zeros.
fn ipv4_end(text: [u8], start: Size) -> Size? {
  var at = start
  for part in 0..4 {
    if part > 0 {
      if not is_at(text, at, ".") { return none }
      at += 1
    }

    if not is_at(text, at, digits) { return none }
    end = text.skip(at, digits)
    if end - at > 3 or text[at..end].parse_digits_max(10, 255) is none { return none }
    at = end
  }

  at
}

// IPv6

fn find_ipv6(text: [u8]) -> List<Span> {
  var found = List<Span>(), at = 0
  while at < text.size {
    if (text[at] == ':' or hex_digits.has(text[at]))
        and begins_word(text, at)
        and ipv6_end(text, at) is some(end) {
      found.push(Span { start: at, end, kind: :ip })
      at = end
    } else {
      at += 1
    }
  }

  found
}

// Returns the end of the longest address at `start`. A bare `::` names no machine, and is left out.
fn ipv6_end(text: [u8], start: Size) -> Size? {
  var has_gap = text[start..].starts_with("::")
  var at = if has_gap { start + 2 } else { start }, groups = 0, longest: Size? = none
  while groups < 8 {
    if ipv4_end(text, at) is some(end) and is_whole(groups + 2, has_gap) { return end }
    group_end = hex_group_end(text, at) else break
    groups += 1
    if is_whole(groups, has_gap) { longest = group_end }
    if not has_gap and text[group_end..].starts_with("::") {
      has_gap = true
      at = group_end + 2
      if is_whole(groups, has_gap) and not is_word_byte(text, at) { longest = at }
    } else if is_at(text, group_end, ":") {
      at = group_end + 1
    } else {
      break
    }
  }

  longest
}

fn is_whole(groups: Int, has_gap: Bool) -> Bool {
  if has_gap { groups < 8 } else { groups == 8 }
}

// MAC

fn find_macs(text: [u8]) -> List<Span> {
  var found = List<Span>(), at = 0
  while at < text.size {
    if hex_digits.has(text[at]) and begins_word(text, at) and mac_end(text, at) is some(end) {
      found.push(Span { start: at, end, kind: :mac })
      at = end
    } else {
      at += 1
    }
  }

  found
}

// Returns the end of at least twelve hex digits in groups. A firewall's log runs two together.
fn mac_end(text: [u8], start: Size) -> Size? {
  var end = try hex_group_end(text, start)
  width = end - start
  separator = try text.get(end)
  if (width, separator) is not (2, ':') | (2, '-') | (4, '.') { return none }

  var count = width
  while text.get(end) == separator and hex_group_end(text, end + 1) == end + 1 + width {
    end += 1 + width
    count += width
  }

  if count >= 12 { end } else { none }
}

// Bytes and words

// Returns the end of the word at `start`, if that's one to four hex digits.
fn hex_group_end(text: [u8], start: Size) -> Size? {
  var end = start
  while end < start + 4 and is_at(text, end, hex_digits) { end += 1 }
  if end == start or is_word_byte(text, end) { none } else { end }
}

// An escape such as `\n` or `%20` ends the word before it.
fn begins_word(text: [u8], at: Size) -> Bool {
  not is_word_byte(text, at - 1)
    or (is_at(text, at - 2, "\\") and text[at - 1] is 'n' | 'r' | 't')
    or (is_at(text, at - 3, "%")
      and is_at(text, at - 2, hex_digits)
      and is_at(text, at - 1, hex_digits))
}

fn is_word_byte(text: [u8], at: Int) -> Bool {
  text.get(at) is some(byte) and (byte.is_letter() or byte.is_digit())
}

fn is_at(text: [u8], at: Int, set: AsciiSet) -> Bool {
  text.get(at) is some(byte) and set.has(byte)
}

// One ticket's stand-ins, and the copy of a text that has them in place of its values.
import ./spans { are_apart, Kind, Span }

// Values are numbered in the order that they're met, so a stand-in shows nothing of its value.
pub data StandIn { kind: Kind, number: Size }

pub fn StandIn.text(self) -> Text { "[{@kind.label}-{@number}]" }

// What a route calls it.
pub fn StandIn.name(self) -> Text { "{@kind.label}-{@number}" }

pub fn StandIn.from_name(name: Str) -> StandIn? {
  claim if result is some(stand_in) { stand_in.name() == name }

  (label, digits) = name.cut('-')
  stand_in = StandIn {
    kind: try Kind.all.first_where(kind => kind.label == label),
    number: try Size.of(try (try digits).to_int()),
  }

  if stand_in.name() == name { stand_in } else { none }
}

// What's saved of a stand-in. Its number is its place among its ticket's entries.
pub data Entry { value: List<u8>, kind: Kind }

pub type StandIns {
  pub readonly by_value: Map<List<u8>, StandIn> = Map(),
  // The entries that have been added, in order. They alone decide each value's stand-in.
  pub readonly entries: ProofOnly<List<Entry>> = proof_only([]),
}
  claim @by_value.size == @entries.size
  claim every at, entry in @entries {
    @by_value.get(entry.value) is some(stand_in)
      and stand_in.kind == entry.kind
      and stand_in.number == at + 1
  }
  claim every value, stand_in in @by_value { @entries.get(stand_in.number - 1)?.value == value }

pub fn StandIns.new() -> StandIns {
  claim result.entries.is_empty()

  StandIns {}
}

// Gives `value` a stand-in, unless it has one. Returns whether it was new.
pub fn StandIns.add(edit self, value: [u8], kind: Kind) -> Bool {
  claim @by_value.has(value) and result == not (old @by_value).has(value)
  claim @entries == if result { old @entries + [Entry { value, kind }] } else { old @entries }

  // A stand-in never changes, even if its value is later found as another kind.
  claim every known, stand_in in old @by_value { @by_value.get(known) == stand_in }

  if @by_value.has(value) { return false }
  @by_value.put(copy value, StandIn { kind, number: @by_value.size + 1 })
  @entries = proof_only(@entries + [Entry { value, kind }])
  true
}

// Gives a stand-in to each value in `text`, and returns those that are new.
pub fn StandIns.add_found(edit self, text: [u8], found: [Span]) -> List<Entry> {
  require found.all(span => span.end <= text.size)
  claim every span in found { @by_value.has(text[span.start..span.end]) }
  claim every known, stand_in in old @by_value { @by_value.get(known) == stand_in }
  claim @entries == old @entries + result

  var added = List<Entry>()
  for span in found {
    value = text[span.start..span.end]
    if @add(value, span.kind) { added.push(Entry { value: copy value, kind: span.kind }) }
  }

  added
}

// Adds entries that were saved.
pub fn StandIns.restore(edit self, saved: [Entry]) {
  claim @entries == old @entries + saved

  for entry in saved {
    if not @add(entry.value, entry.kind) { panic("a value is saved only once") }
  }
}

// A table that's loaded from another's entries, and any that were saved after them, gives each of
// the other's values the same stand-in.
pub proof fn reloading_keeps_stand_ins(earlier: StandIns, later: StandIns) {
  require earlier.entries.is_prefix_of(later.entries)

  claim every value, stand_in in earlier.by_value { later.by_value.get(value) == stand_in }
}

pub proof fn stand_ins_match_values(stand_ins: StandIns, a: List<u8>, b: List<u8>) {
  require stand_ins.by_value.has(a) and stand_ins.by_value.has(b)

  claim (stand_ins.by_value[a].text() == stand_ins.by_value[b].text()) == (a == b)
}

spec fn end_of(found: [Span]) -> Int { found.last()?.end else 0 }

// The copy as far as the end of the last value: before each value come the bytes since the one
// before it, and then its stand-in.
spec fn copy_through(text: [u8], found: [Span], stand_ins: StandIns) -> [u8] {
  last = found.last() else return []
  earlier = found[..found.size - 1]
  between = text.slice(end_of(earlier), last.start) else return []
  value = text.slice(last.start, last.end) else return []
  stand_in = stand_ins.by_value.get(value) else return []
  copy_through(text, earlier, stand_ins) + between + stand_in.text().bytes
}

// Whether `bytes` are `text` with a stand-in in place of each span, and all else as it was.
pub spec fn StandIns.is_copy(self, bytes: [u8], text: [u8], found: [Span]) -> Bool {
  are_apart(found)
    and (every span in found {
      span.end <= text.size and @by_value.has(text[span.start..span.end])
    })
    and bytes == copy_through(text, found, self) + text[end_of(found)..]
}

pub fn StandIns.replace(self, text: [u8], found: [Span]) -> List<u8> {
  proved require are_apart(found)
  proved require every span in found {
    span.end <= text.size and @by_value.has(text[span.start..span.end])
  }

  claim @is_copy(result, text, found)

  var out = List<u8>(), copied = 0
  for done, span in found {
    invariant copied == end_of(found[..done])
    invariant out == copy_through(text, found[..done], self)

    out.extend(text[copied..span.start])
    out.extend(@by_value[text[span.start..span.end]].text())
    copied = span.end
  }

  out.extend(text[copied..])
  out
}

pub data Scrubbed { bytes: List<u8>, added: List<Entry> }

// Gives each of `found` a stand-in, and returns the copy of `text` that has those of `hidden`.
pub fn StandIns.scrub(edit self, text: [u8], found: [Span], hidden: [Span]) -> Scrubbed {
  proved require are_apart(hidden) and every span in hidden { found.has(span) }
  claim @is_copy(result.bytes, text, hidden)
  claim every span in found { @by_value.has(text[span.start..span.end]) }
  claim every known, stand_in in old @by_value { @by_value.get(known) == stand_in }
  claim @entries == old @entries + result.added

  added = @add_found(text, found)
  Scrubbed { bytes: @replace(text, hidden), added }
}

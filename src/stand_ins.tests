fn span(start: Size, end: Size, kind: Kind = :term) -> Span { Span { start, end, kind } }

fn StandIns.hide(edit self, text: [u8], found: [Span]) -> Scrubbed { @scrub(text, found, found) }

test "a value that shows still takes its number" {
  var stand_ins = StandIns()
  expect stand_ins.scrub("ab cd", [span(0, 2), span(3, 5)], [span(3, 5)]).bytes
    == "ab [TERM-2]".bytes
}

test "a value keeps its stand-in across texts, whatever kind it's found as" {
  var stand_ins = StandIns()
  first = stand_ins.hide("ab cd ab", spans.merge([span(6, 8), span(0, 2, :ip), span(3, 5)]))
  expect first.bytes == "[IP-1] [TERM-2] [IP-1]".bytes
  second = stand_ins.hide("<cd>AB", [span(1, 3, :secret), span(4, 6, :secret)])
  expect second.bytes == "<[TERM-2]>[SECRET-3]".bytes
  expect second.added.map(entry => entry.value.utf8_lossy()) == ["AB"]
}

test "overlapping values get one stand-in that covers them both" {
  var stand_ins = StandIns()
  expect stand_ins.hide("-abcde-", spans.merge([span(1, 4), span(3, 6)])).bytes
    == "-[TERM-1]-".bytes
}

test "a stand-in is found by its name, as that's given out" (stand_in: StandIn) {
  expect "[{stand_in.name()}]" == stand_in.text()
  expect StandIn.from_name(stand_in.name()) == stand_in
}

expect StandIn.from_name(each("", "IP", "IP-", "ip-3", "IP-03", "IP-+3", "IP--3", "[IP-3]")) is none
expect StandIn.from_name("IP-99999999999999999999") is none

type Letter = u8 where 'a' <= it <= 'c'
type Piece { is_value: Bool, first: Letter, rest: List<Letter> }

test "saved entries give the same stand-ins, which lead back to the text" (pieces: List<Piece>) {
  var text = List<u8>(), found = List<Span>()
  for piece in pieces {
    start = text.size
    text.push(piece.first)
    for letter in piece.rest { text.push(letter) }
    if piece.is_value { found.push(span(start, text.size)) }
  }

  var stand_ins = StandIns(), loaded = StandIns()
  scrubbed = stand_ins.hide(text, found)
  for entry in scrubbed.added { expect loaded.add(entry.value, entry.kind) }
  again = loaded.hide(text, found)
  expect again.bytes == scrubbed.bytes and again.added.is_empty()

  var restored = copy scrubbed.bytes
  for at, entry in scrubbed.added { restored = restored.replace("[TERM-{at + 1}]", entry.value) }
  expect restored == text
}

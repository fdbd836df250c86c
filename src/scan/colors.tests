import ./helpers { expect_finds }

test "only color codes are found, and one that has others inside it is found whole" {
  examples = [
    "a«§[m»«§[K»b«§[01;31m»m«§[38:5:1m»K",
    "«§[3§[1m§[K1m» «§§[m[§[mK» §[3«§[1m»1",
    "§[2K §[2J §(B §m [m §[ m §[",
  ].map(it => it.replace("§", "\u{1b}"))
  expect_finds(text => find(text).filter_map(code => code.span()), examples.map(it => it[..]))
}

import ./helpers { expect_finds, marked }

test "addresses are found without the punctuation around them" {
  expect_finds(find, [
    "«ann@example.com»",
    "to=<«ann.lee+logs@mail.example.co.uk»>, from='«o'brien@example.ie»'.",
    "Write to «ann@example.com». Or...«bo@example.com»...soon",
    "mailto:«ann@example.com»?subject=hi&cc=«bo_2@my-firm.example»",
    "«ann@example.com»,«bo@example.com»;«cy@163.com»",
    "«ann@example.com».20270107",
  ])
}

test "an address may be in any script, or in a URL's encoding" {
  expect_finds(find, [
    "“«jörg@bücher.example»” — «иван@пример.рф»。",
    "«jose\u{301}@example.com»",
    "GET /reset?to=«ann%2Blogs%40example.com»&x=1",
  ])
}

test "addresses that run together are all covered" {
  expect_finds(find, ["«ann@example.com.bo@example.org»", "«ann@example.com%2Cbo%40example.org»"])
}

test "other uses of the sign are left alone" {
  expect_finds(find, [
    "", "@", "root@localhost:~$", "lodash@4.17.21", "a @types.node", "Object@1a2b", "a@.com",
    "a@b.", "50%40",
  ])
}

test "an address is found in any text" (before: Text, after: Text) {
  text = "{before} ann@example.com {after}"
  expect marked(text, find(text)).contains(" «ann@example.com» ")
}

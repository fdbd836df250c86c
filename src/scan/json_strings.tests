import ./helpers { expect_finds }

fn expect_strings(examples: [Str]) {
  expect_finds(text => find_escaped(text).filter_map(string => string.span()), examples)
}

test "a string is found wherever JSON can have one, if it has an escape" {
  expect_strings([
    `{"a":"«b\n»","«c\/»" : "«\"d\\»", "e":[ "«\t»",1,"«\u00E9»"],"f":"plain","":""}`,
    `"«a\n»"`,
    "[\r\n\t\"«a\\n»\"\n]",
  ])
}

test "a line may have anything before its JSON" {
  expect_strings([
    `2027-01-07T09:00:00Z [main] stdout F {"log":"«a\n»"}`,
    `a 5" disk can't say "no {"log":"«a\n»"}`,
  ])
}

test "a string that's cut short ends with its line, or before half an escape" {
  for rest in ["", "\nC:\\new\"", "\r\n"] {
    for half in ["", `\`, `\u`, `\u00e`] { expect_strings([`{"log":"«a\nb»` + half + rest]) }
  }
}

test "other quotes aren't JSON's, and nor are those with a backslash that begins no escape" {
  expect_strings([
    `C:\new cd "C:\temp" dir="C:\temp" user: "CORP\tom" password=a"b\nc`,
    `{"dir":"C:\temp\Users","a":"\n\u12","b":"\n\u+123","c":"«\n»","d":"\n\x`,
  ])
}

test "each escape stands for its character" {
  for index, char in "\"\\/\u{8}\u{c}\n\r\t".char_list() {
    expect escape(['\\', `"\/bfnrt`[index], 'x']) == (char, 2)
  }

  expect escape(`\u00e90`) == ('é', 6)
  expect escape(`\uD83D\ude00`) == ('😀', 12)
  expect escape(each(`\ud83d`, `\ud83d\u0041`, `\ude00\ude00`)) == ('\u{fffd}', 6)
  expect escape(each("", "an", `\`, `\x41`, `\u004`, `\u004g`)) is none
}

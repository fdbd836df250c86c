import server/scenarios
import ../help_desk { with_desk }
import ./helpers { expect_marks, expect_sets, file_forms, mark, outside_marks }

test "a declaration's value is hidden and followed, and not just its type" with scenarios {
  with_desk(desk => {
    expect desk.copies_of([`const password: string = "hunter22";`, "tried hunter22"])
      == [`const password: [SECRET-1] = "[SECRET-2]";`, "tried [SECRET-2]"]
  })
}

test "a declaration's value is hidden and followed, whatever its type" {
  start = each("const password: ", "  private apiKey?: ", "let mut token : ", "password: ", "f(pw:")
  types = [
    "string", "String?", "&'static str", "Optional[str]", "string | null", "Map<K, V>",
    "std::string", "[]u8",
  ]
  for declared in types {
    for rest in [` = "hunter22"`, "='hunter22'", " = hunter22", " =\n  `hunter22`"] {
      for file in file_forms("{start}{declared}{rest}\nport = 80") {
        shown = outside_marks(mark(file))
        expect (file, shown.contains("hunter22"), shown.contains("port = 80"))
          == (file, false, true)
        expect_sets(file, "hunter22")
      }
    }
  }
}

test "a password isn't misread though a part of it looks like a type or a JSON string" {
  expect_marks([
    `password: «x="x» # old`,
    `const password: «string» = «"hunte»`,
    `['--password', '«,"\\»']`,
    `<a><value>«x,"\\x»</value><key>pwd</key></a>`,
  ])
}

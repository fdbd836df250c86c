import ./helpers { in_container, mark, outside_marks }

// The ways to write each part of a block.
const block_starts: List<Text> = ["", "\u{feff}", "db:\n  ", "- ", "db:\n  - "]
const block_names: List<Text> = [`secrets`, `"secrets"`, `'secrets'`]

const block_heads: List<Text> = [
  "",
  " |",
  " >-",
  " |2+ # old",
  " # old",
  " &shared",
  " !vault",
  " !!binary |",
  " &shared !vault | # old",
]

const block_gaps: List<Text> = ["", "\n", "# old\n"]

test "a YAML block's lines are hidden and the next setting isn't, however it's written" {
  start = each(block_starts)
  (above, margin) = start.trim_prefix("\u{feff}").cut('\n')
  indent = " ".repeat((margin else above).size)
  for name in block_names {
    for head in block_heads {
      for gap in block_gaps {
        for item in ["  ", "  db: ", "- ", "-\n{indent}  "] {
          lines = "{gap}{indent}{item}hunter2\n".repeat(2)
          block = "{start}{name}:{head}\n{lines}{indent}port: 80\n"
          for file in [
            block.replace("\n", "\r\n"),
            block.replace("\n", "\r"),
            in_container(block),
            block,
          ] {
            shown = outside_marks(mark(file))
            expect (file, shown.contains("hunter2"), shown.contains("port: 80"))
              == (file, false, true)
          }
        }
      }
    }
  }
}

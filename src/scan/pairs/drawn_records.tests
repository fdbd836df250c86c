// Builds records from drawn values, which each syntax's tests then write in their own way.
import ../helpers { expect_marked_secret, expect_marks, file_forms }

pub table NameField | text: Str {
  plain             | "name"
  key               | "Key"
  parameter         | "PARAM-NAME"
}

pub table ValueField | text: Str {
  plain              | "value"
  capital            | "Value"
  parameter          | "param-value"
}

pub table SettingName | text: Str           | is_sensitive: Bool {
  variable            | "DB_PASSWORD"       | true
  path                | "/prod/db/password" | true
  form                | "user[token]"       | true
  port                | "port"              | false
  file                | "password.file"     | false
}

// One object, item or element. `order` picks the order of its fields, and `style` how they look.
pub data Record {
  name: (NameField, SettingName)?,
  value: ValueField?,
  others: List<Other>,
  order: u8,
  style: u8,
}

// `nested` holds a value of its own, and `nested_name` a sensitive name.
pub type Other = plain | comment | nested | nested_name

pub type Part = field(Text, Text) | other(Other)

// The value is in marks if it has to be hidden.
pub fn Record.parts(self) -> List<Part> {
  var parts = @others.first_items(4).map(other => Part.other(other))
  if @name is some((field, name)) {
    parts.insert(Int(@order) % (parts.size + 1), :field(field.text, name.text))
  }

  if @value is some(field) {
    value = if @is_secret() { "«hunter22»" } else { "5432" }
    parts.insert(Int(@order) / 8 % (parts.size + 1), :field(field.text, value))
  }

  parts
}

pub fn Record.is_secret(self) -> Bool {
  @value is not none and @name is some((_, name)) and name.is_sensitive
}

pub fn Record.has_style(self, bit: u8) -> Bool { @style & bit != 0 }

pub fn expect_records(records: [Record], lines: Str) {
  if records.any(record => record.is_secret()) {
    expect_marked_secret(lines)
  } else {
    expect_marks(file_forms(lines))
  }
}

// Pairs the name and the value that one object, YAML item or XML element has in separate fields.
import ../extents { Extent }
import ../setting_names

pub type Role = name | key | param_name | value

pub fn role_of(word: [u8]) -> Role? {
  match word.size {
    3 if word.equals_no_case_ascii("key") => :key
    4 if word.equals_no_case_ascii("name") => :name
    5 if word.equals_no_case_ascii("value") => :value
    10 if word.equals_no_case_ascii("param-name") => :param_name
    11 if word.equals_no_case_ascii("param-value") => :value
    else => none
  }
}

// `depth` is that of its object. An object inside another has a greater one.
data Field<T> { role: Role, depth: Size, content: Content<T> }

type Content<T> = name(Extent) | value(T)

// T is what a syntax keeps of a value, until it's known whether that's a secret.
pub type Fields<T: Plain> {
  // The fields of the objects that are still open, outermost first.
  open: List<Field<T>> = [],
  // The values that were in a closed object with a sensitive name.
  pub readonly secrets: List<T> = [],
}

pub fn Fields.new<T: Plain>() -> Fields<T> { Fields {} }

// Any deeper objects have to be closed before a field is added.
pub fn Fields.add_name(edit self, role: Role, depth: Size, name: Extent) {
  require role != :value

  @open.push(Field { role, depth, content: :name(name) })
}

pub fn Fields.add_value(edit self, depth: Size, take value: T) {
  @open.push(Field { role: :value, depth, content: :value(value) })
}

// Closes the objects at this depth or a greater one.
pub fn Fields.close(edit self, text: [u8], depth: Size) {
  while @open.last()?.depth is some(deepest) and deepest >= depth {
    start = (@open.find_last_where(field => field.depth != deepest) else -1) + 1
    add_secrets(edit @secrets, text, @open[start..])
    @open.truncate(start)
  }
}

// Fields that have the same name twice are several records with nothing around each, as in a tool's
// listing. A record then ends where its first field comes again.
fn add_secrets<T: Plain>(edit secrets: List<T>, text: [u8], fields: [Field<T>]) {
  are_several = Role.all.any(role => role != :value and fields.count(it => it.role == role) > 1)
  var start = 0, has_name = false, has_value = false
  for at, field in fields {
    if are_several and has_name and has_value and field.role == fields[start].role {
      add_record(edit secrets, text, fields[start..at])
      (start, has_name, has_value) = (at, false, false)
    }

    if field.role is :value { has_value = true } else { has_name = true }
  }

  if has_value { add_record(edit secrets, text, fields[start..]) }
}

fn add_record<T: Plain>(edit secrets: List<T>, text: [u8], fields: [Field<T>]) {
  if not fields.any(field => field.content is :name(name) and names_secret(text, name)) { return }
  for field in fields {
    if field.content is :value(value) { secrets.push(value) }
  }
}

pub fn names_secret(text: [u8], name: Extent) -> Bool {
  word = text[name.start..name.end].utf8() else panic("a name is made of whole characters")
  setting_names.is_sensitive(word)
}

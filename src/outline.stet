// The layout of a pack file: entries that start at the margin, each with indented fields.
//
//     recipe: smelt bronze
//       makes: bronze ingot
//       from: 3 copper ore, tin ore
//
// This module knows which fields an entry may have, and nothing of what the names refer to.
import unicode

// Something in a pack file that can't be understood.
pub data Mistake { line: Int, message: Text }

pub type Field =
  | items
  | gate
  | key
  | members
  | makes
  | from
  | tools
  | requires
  | after
  | stage
  | needs
  | rewards
  | unlocks

pub type Heading = stage | group | gather | recipe | quest | common

fn Heading.fields(self) -> List<Field> {
  match self {
    :stage => [:items, :gate, :key]
    :group => [:members]
    :gather => [:tools, :requires, :after]
    :recipe => [:makes, :from, :tools, :requires, :after, :unlocks]
    :quest => [:stage, :needs, :requires, :after, :rewards, :unlocks]
    :common => []
  }
}

// One of the names that a field lists.
pub data Mention { field: Field, name: Text, line: Int }

pub data Entry { heading: Heading, name: Text, line: Int, mentions: List<Mention> = [] }

// A heading such as `gather: log, sand` gives an entry for each name, all with the same fields.
pub fn read(file: [u8]) -> List<Entry> {
  var entries = List<Entry>(), latest_start = 0
  for index, raw_line in text_lines(file) {
    line = index + 1
    content = without_comment(raw_line)
    if content.is_empty() { continue }

    (word, some(list)) = content.cut(':')
      else fail Mistake { line, message: "expected a word and a colon, as in \"gather: log\"" }

    keyword = unicode.name_key(word)
    names = split_names(list, keyword, line)
    if raw_line.starts_with(content) {
      heading = read_heading(keyword, names, line)
      latest_start = entries.size
      for name in names { entries.push(Entry { heading, name, line }) }
    } else {
      latest = entries.last()
        else fail Mistake { line, message: "this line is indented, but there's no entry above it" }

      field = read_field(keyword, latest.heading, line)
      for edit entry in entries[latest_start..] {
        for name in names { entry.mentions.push(Mention { field, name, line }) }
      }
    }
  }

  entries
}

const byte_order_mark = "\u{feff}"

// Names are printed in the report, so a character that could garble a terminal is refused. Any line
// may start with a byte-order mark, since a pack can be several files that were joined.
fn text_lines(file: [u8]) -> List<Str> {
  var lines = List<Str>()
  for bytes in file.split('\n') {
    line = lines.size + 1
    marked = (bytes.strip_suffix("\r") else bytes).utf8()
      else fail Mistake { line, message: "this line isn't UTF-8 text" }

    text = marked.strip_prefix(byte_order_mark) else marked
    if text.chars.any(char => char.is_unsafe_to_print() and char != '\t') {
      fail Mistake { line, message: "this line has a control character in it" }
    }

    if text.contains(byte_order_mark) {
      fail Mistake { line, message: "this line has a byte-order mark (U+FEFF) after its start" }
    }

    lines.push(text)
  }

  lines
}

// After other text, a # has to stand alone, so that "Chest #2" can be a name.
fn without_comment(line: Str) -> Str {
  content = unicode.trim(line)
  if content.starts_with("#") { return "" }
  for at, byte in content.bytes {
    if byte != '#' { continue }
    before = unicode.trim(content[..at])
    next = content.bytes.decode_char(at + 1)?.0 else ' '
    if before.size < at and next.is_space() { return before }
  }

  content
}

fn split_names(list: Str, keyword: Str, line: Int) -> List<Text> {
  names = list.split(',').map(name => unicode.words(name).join(" "))

  // This comes first, since a comma in such a comment would look like some other mistake.
  for name in names {
    if unspaced_comment(name, keyword) is some(word) {
      advice = "A comment needs a space after its #, and one before it"
      fail Mistake { line, message: "\"{word}\" can't be in a name. {advice}" }
    }
  }

  if names.any(name => name.is_empty()) {
    fail Mistake { line, message: "a name is missing after a colon or beside a comma" }
  }

  names
}

// The first word that starts with # and has no digit next. An item such as "#logs" or "4 #logs" is
// how some mods write a group, so it's left for the loader, which has better advice.
fn unspaced_comment(name: Str, keyword: Str) -> Str? {
  from name

  if not name.has('#') { return none }

  words = name.words().list()
  item_start = Int(words[0].bytes.all(byte => byte.is_digit()))
  for at, word in words {
    rest = word.strip_prefix("#") else continue
    is_numbered = rest.get(0) is some('0'..='9')
    is_tag = at == item_start and not rest.is_empty() and lists_items(keyword)
    if not is_numbered and not is_tag { return word }
  }

  none
}

fn lists_items(keyword: Str) -> Bool {
  field = Field.from_name(keyword) else return Heading.from_name(keyword) is some(:gather | :common)
  match field {
    :items | :key | :members | :makes | :from | :tools | :needs | :rewards => true
    :gate | :requires | :after | :stage | :unlocks => false
  }
}

fn read_heading(keyword: Str, names: [Text], line: Int) -> Heading {
  heading = Heading.from_name(keyword) else {
    choices = Heading.all.map(each => each.name).join(", ")
    fail Mistake {
      line,
      message: "\"{keyword}\" can't start an entry. Indent it, or use one of: {choices}",
    }
  }

  if names.size > 1 and heading is not :gather | :common {
    fail Mistake { line, message: "a {heading.name}'s name can't have a comma in it" }
  }

  heading
}

fn read_field(keyword: Str, heading: Heading, line: Int) -> Field {
  if Field.from_name(keyword) is some(field) and heading.fields().has(field) { return field }

  if heading is :common {
    fail Mistake { line, message: "a common entry has no fields" }
  }

  choices = heading.fields().map(field => field.name).join(", ")
  fail Mistake {
    line,
    message: "a {heading.name} entry has no field \"{keyword}\". It can have: {choices}",
  }
}

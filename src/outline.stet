// Reads a library file as an outline, in which each line owns the lines indented below it.
import unicode

pub data Place { file: Text, line: Int }

pub Place is Shown {
  fn text(self) -> Text { "{@file}:{@line}" }
}

// Something wrong in an input file, which stops the whole run.
pub data Mistake { place: Place, message: Text }

pub fn Place.mistake(self, message: Str) -> Mistake { Mistake { place: self, message } }

pub data Line { place: Place, text: Text, children: List<Line> }

// Contract wording begins with | or ?, so that a mistyped instruction can't end up in a policy.
pub fn Line.is_wording(self) -> Bool { @text.starts_with("|") or @is_pointer() }

// A pointer is a line of wording that's only there for the clauses that it refers to.
pub fn Line.is_pointer(self) -> Bool { @text.starts_with("?") }

pub fn Line.refuse_children(self) {
  if @children.first() is some(child) {
    fail child.place.mistake("nothing can be indented under line {@place.line}")
  }
}

// Trims the text, and makes each run of whitespace inside it one space.
pub fn single_spaced(text: Str) -> Text { unicode.words(text).join(" ") }

// Leaves out the characters that can't be seen, such as a soft hyphen or a zero-width space.
pub fn visible(text: Str) -> Text {
  unicode.split_where(text, char => unicode.is_default_ignorable(char)).join("")
}

// Two phrases have the same key if they differ only in case, or in what can't be seen.
pub fn visible_key(phrase: Str) -> Text { unicode.name_key(single_spaced(visible(phrase))) }

pub fn has_control_character(text: Str) -> Bool {
  text.chars.any(char => char.is_unsafe_to_print())
}

// Whether the text can name a fact, a form, a clause or a home.
pub fn is_name(text: Str) -> Bool {
  first = text.get(0) else return false
  (first.is_letter() or first.is_digit())
    and text.bytes.all(byte => byte.is_letter() or byte.is_digit() or byte is '-' | '_')
}

pub fn read_name(text: Str, place: Place) -> Text {
  if not is_name(text) {
    fail place.mistake("'{text}' isn't a name: use letters and digits, joined by - or _")
  }

  text
}

// An editor may show any of these as a new line, though they don't end one here.
fn is_other_line_break(char: Char) -> Bool {
  char is '\r' | '\u{b}' | '\u{c}' | '\u{85}' | '\u{2028}' | '\u{2029}'
}

data Row { place: Place, indent: Int, text: Text }

// Leaves out blank lines, and comments, which begin with #.
pub fn read(file: Str, contents: Str) -> List<Line> {
  var rows = Deque<Row>()
  for index, raw in contents.trim_prefix("\u{feff}").lines() {
    place = Place { file, line: index + 1 }
    if unicode.trim(raw).chars.any(char => is_other_line_break(char)) {
      fail place.mistake("end each line with LF or CR LF, and no other kind of line break")
    }

    text = single_spaced(raw)
    if text.is_empty() or text.starts_with("#") { continue }
    if has_control_character(text) { fail place.mistake("the line has a control character") }

    (margin, _) = unicode.split_prefix_where(raw, char => char.is_space())
    if margin.bytes.any(byte => byte != ' ') { fail place.mistake("indent with spaces only") }
    rows.push_back(Row { place, indent: margin.size, text })
  }

  take_block(edit rows, -1)
}

// Takes the leading rows that are indented further than their parent.
fn take_block(edit rows: Deque<Row>, parent_indent: Int) -> List<Line> {
  var block = List<Line>()
  indent = rows.first()?.indent else return block
  while rows.first() is some(next) and next.indent > parent_indent {
    row = rows.pop_front() else panic("the loop found a first row")
    if row.indent != indent {
      fail row.place.mistake("the line doesn't line up with any above it")
    }

    block.push(Line { place: row.place, text: row.text, children: take_block(edit rows, indent) })
  }

  block
}

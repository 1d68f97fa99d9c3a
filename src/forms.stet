// Reads one form, which is the base wording or an endorsement, as a list of changes.
import ./conditions { Alternative }
import ./facts { Facts }
import ./markup
import ./outline { Line, Place }
import ./wording { Name, Passage }

pub data Form { code: Text, title: Text, place: Place }

// A policy's list has this after the title of an endorsement that is partly overridden.
pub const partial_mark = "(in part)"

// A term's heading is the term, as its definition spells it.
pub data Wording { heading: Text, passages: List<Passage> }
pub type Action = add(Wording, Position) | replace(Wording) | strike

// What one form does to one clause or term. The base only adds.
//
// The proof that a replaced clause is never emptied rests on this `where`. `ChangeReader.record`
// refuses a library that would break it.
pub data Change { form: Text, target: Name, action: Action, place: Place }
  where target is :term(_) or action is not :replace(text) or text.has_bar_line()

fn Wording.has_bar_line(self) -> Bool { @passages.any(passage => passage.kind is :bar_lines) }

pub type Position =
  | top
  | under(Name)   // The form that added the parent added this with it.
  | inside(Name)  // This follows the subclauses that came with the parent.
  | before(Name)
  | after(Name)

pub fn Position.anchor(self) -> Name? {
  match self {
    :top => none
    :under(name) | :inside(name) | :before(name) | :after(name) => name
  }
}

pub fn Change.wording(self) -> read Wording? {
  match @action {
    :add(text, _) | :replace(text) => text
    :strike => none
  }
}

pub data Base { form: Form, changes: List<Change> }

pub data Endorsement {
  form: Form,
  condition: List<Alternative> = [],
  overrides: List<Text> = [],  // The codes of the endorsements that this one has priority over.
  changes: List<Change> = [],
}

// `header` is what follows the line's first word, such as "HP-100: Home Policy".
pub fn read_base(header: Str, line: Line, declared: Facts) -> Base {
  form = read_header(header, line.place)
  var reader = ChangeReader { form: form.code, declared }
  for child in line.children {
    match child.text.cut(' ') {
      ("clause", some(rest)) => reader.read_clause(rest, child, :top)
      ("term", some(term)) => reader.add_term(term, child)
      else => fail child.place.mistake("expected 'clause NAME: HEADING' or 'term TERM'")
    }
  }

  if not reader.changes.any(change => change.target is :clause(_)) {
    fail line.place.mistake("the base has no clauses")
  }

  Base { form, changes: reader.changes }
}

pub fn read_endorsement(header: Str, line: Line, declared: Facts) -> Endorsement {
  form = read_header(header, line.place)
  if outline.visible_key(form.title).ends_with(partial_mark) {
    fail line.place.mistake(
      "an endorsement's title can't end in '{partial_mark}', "
        + "which marks one that is partly overridden"
    )
  }

  var reader = ChangeReader { form: form.code, declared }
  var condition = List<Alternative>(), overrides = List<Text>()
  for child in line.children {
    match child.text.cut(' ') {
      ("always" | "when" | "or", _) => {
        condition.push(read_condition_line(child, condition.is_empty(), declared))
      }
      ("overrides", some(codes)) => {
        child.refuse_children()
        for code in codes.split(',') { overrides.push(outline.read_name(code.trim(), child.place)) }
      }
      (verb, rest) => reader.read_change(verb, rest else "", child)
    }
  }

  if condition.is_empty() {
    fail line.place.mistake("{form.code} needs a 'when' or an 'always'")
  }

  if reader.changes.is_empty() { fail line.place.mistake("{form.code} changes nothing") }
  Endorsement { form, condition, overrides, changes: reader.changes }
}

fn read_header(header: Str, place: Place) -> Form {
  (code, title) = cut_heading(header, place)
  Form { code: outline.read_name(code, place), title, place }
}

fn cut_heading(text: Str, place: Place) -> (Text, Text) {
  (front, some(heading)) = text.cut(':') else fail place.mistake("expected a colon and a heading")
  (front.trim(), markup.read_phrase(heading, "heading", place))
}

// A second plain 'when' is refused, since it could be meant as either "and" or "or".
fn read_condition_line(line: Line, is_first: Bool, declared: Facts) -> Alternative {
  line.refuse_children()
  if is_first and line.text == "always" { return Alternative { comparisons: [] } }

  opening = if is_first { "when" } else { "or when" }
  text = line.text.strip_prefix("{opening} ")
    else fail line.place.mistake("expected '{opening}' and a comparison")
  conditions.read_alternative(text, declared, line.place)
}

type ChangeReader { form: Text, declared: read Facts, changes: List<Change> = [] }

fn ChangeReader.record(edit self, target: Name, take action: Action, line: Line) {
  if target is not :term(_) and action is :replace(text) and not text.has_bar_line() {
    fail line.place.mistake(
      "a clause's replacement needs a | line, since its ? lines may all be left out"
    )
  }

  @changes.push(Change { form: @form, target, action, place: line.place })
}

fn ChangeReader.read_change(edit self, verb: Str, rest: Str, line: Line) {
  match (verb, rest.cut(' ')) {
    ("add", ("clause", some(header))) => @read_placed_clause(header, line)
    ("add", ("term", some(term))) => @add_term(term, line)
    ("replace", ("clause", some(header))) => @replace_clause(header, line)
    ("replace", ("term", some(term))) => {
      @record(wording.term_name(term), :replace(@read_wording(term, line)), line)
    }
    ("strike", ("clause", some(id))) => @strike(:clause(id), line)
    ("strike", ("term", some(term))) => @strike(wording.term_name(term), line)
    else => fail line.place.mistake(
      "expected a condition, 'overrides', or 'add', 'replace' or 'strike' with 'clause' or 'term'"
    )
  }
}

fn ChangeReader.replace_clause(edit self, header: Str, line: Line) {
  (id, heading) = cut_heading(header, line.place)
  @record(:clause(id), :replace(@read_wording(heading, line)), line)
}

fn ChangeReader.strike(edit self, target: Name, line: Line) {
  line.refuse_children()
  @record(target, :strike, line)
}

fn ChangeReader.add_term(edit self, term: Str, line: Line) {
  @record(wording.term_name(term), :add(@read_wording(term, line), :under(:definitions)), line)
}

// Reads a definition or a replacement, neither of which has subclauses.
fn ChangeReader.read_wording(self, heading: Str, line: Line) -> Wording {
  if line.children.first_where(child => not child.is_wording()) is some(stray) {
    fail stray.place.mistake("only wording, which begins with | or ?, can go here")
  }

  passages = @read_passages(line.children)
  if passages.is_empty() { fail line.place.mistake("the wording is missing") }
  Wording { heading: markup.read_plain(heading, line.place), passages }
}

fn ChangeReader.read_passages(self, lines: [Line]) -> List<Passage> {
  for line in lines { line.refuse_children() }
  markup.read(lines, @declared)
}

// Reads "NAME after OTHER: HEADING".
fn ChangeReader.read_placed_clause(edit self, header: Str, line: Line) {
  (front, heading) = cut_heading(header, line.place)
  match front.words().list() {
    [id, "before", other] => @add_clause(id, heading, line, :before(:clause(other)))
    [id, "after", other] => @add_clause(id, heading, line, :after(:clause(other)))
    [id, "inside", other] => @add_clause(id, heading, line, :inside(:clause(other)))
    else => fail line.place.mistake("say where the clause goes: before, after or inside another")
  }
}

// Reads "NAME: HEADING".
fn ChangeReader.read_clause(edit self, header: Str, line: Line, position: Position) {
  (id, heading) = cut_heading(header, line.place)
  @add_clause(id, heading, line, position)
}

fn ChangeReader.add_clause(edit self, id: Str, heading: Str, line: Line, position: Position) {
  name: Name = :clause(outline.read_name(id, line.place))
  wording_end = line.children.find_where(child => not child.is_wording()) else line.children.size
  passages = @read_passages(line.children[..wording_end])
  subclauses = line.children[wording_end..]
  if passages.is_empty() and subclauses.is_empty() {
    fail line.place.mistake("the wording is missing")
  }

  @record(name, :add(Wording { heading, passages }, position), line)
  for child in subclauses {
    header = child.text.strip_prefix("clause ") else fail child.place.mistake(
      "a clause has its wording, which begins with | or ?, and then only its subclauses"
    )
    @read_clause(header, child, :under(name))
  }
}

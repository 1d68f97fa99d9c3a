// Makes random libraries for model.tests, both as plain values and as the files that say the same.
import random { Rng }
import ./library { File }

// A clause or a term. Sorting by path gives the reading order.
pub data Item { id: Text, is_term: Bool, path: List<Text>, parent: Text?, origin: Text }

// A share is of the home's worth, in hundredths of a percent.
pub type Sum = cents(Int) | share(Int)

// A ? line, with the clauses that it refers to.
pub data Pointer { ids: List<Text>, place: Text }

// The ? lines follow the | line, which has all the other marks.
pub data Words {
  has_bar_line: Bool = true,
  pointers: List<Pointer> = [],
  limits: List<(Text, Sum)> = [],
  deductible: Sum? = none,
  gives_age: Bool = false,
  reference: Text? = none,
  term: Text? = none,
}

// A home's details are all numbers here. A choice is its position, and money is in cents.
pub table Fact | kind: Text                    | choices: List<Text> {
  pool         | "yes or no"                   | ["yes", "no"]
  occupant     | "one of owner, tenant, guest" | ["owner", "tenant", "guest"]
  age          | "whole number"                | []
  worth        | "money"                       | []
}

pub type Home = Map<Fact, Int>
pub data Test { fact: Fact, symbol: Text, value: Int }

// A change with no words is a strike.
pub data Edit { form: Text, id: Text, words: Words?, place: Text }

pub data World {
  files: List<File> = [],
  items: List<Item> = [],
  edits: List<Edit> = [],
  overrides: List<(Text, Text)> = [],
  conditions: Map<Text, List<List<Test>>> = Map(),  // Each form's alternatives.
  calm: Int,  // The larger this is, the fewer clauses each endorsement changes.
  has_pointers: Bool,
}

pub const base = "F0"

// These are in order as text, and not as numbers.
pub const codes: List<Text> = ["F10", "F2", "F3", "F4"]

pub fn Item.kind(self) -> Str {
  if @is_term { "term" } else { "clause" }
}

// Each form has a heading of its own for a clause, and some have unseen characters in their terms.
pub fn Item.heading(self, form: Str) -> Text {
  if not @is_term { return "{@id.upper_ascii()}-{form}" }
  match form {
    "F2" => @id.replace("t", "t\u{ad}")
    "F3" => "\u{200b}{@id}"
    else => @id
  }
}

// What belongs to a clause, in reading order.
table Slot | key: Text {
  before   | "0"
  itself   | "1"
  under    | "2"
  inside   | "3"
  after    | "4"
}

fn Item.beside(self, slot: Slot, id: Str, form: Str) -> Item {
  Item {
    id,
    is_term: false,
    path: @path[..@path.size - 1] + [slot.key, copy form, copy id, Slot.itself.key],
    parent: if slot is :under | :inside { @id } else { @parent },
    origin: form,
  }
}

fn section(id: Str) -> Item {
  Item { id, is_term: false, path: [copy id, Slot.itself.key], parent: none, origin: base }
}

// The terms come last, inside the definitions.
pub const definitions = "z"

fn term(id: Str, form: Str) -> Item {
  Item { id, is_term: true, path: [copy definitions, copy id], parent: definitions, origin: form }
}

fn pick<T: Copy>(edit rng: Rng, choices: [T]) -> T { choices[rng.below(choices.size)] }

pub fn dollars(cents: Int) -> Text {
  "${(cents / 100).with_commas()}{if cents % 100 == 0 { "" } else { ".{(cents % 100).zero_pad(2)}" }}"
}

fn Sum.text(self) -> Text {
  match self {
    :cents(cents) => dollars(cents)
    :share(10_000) => "worth"
    :share(part) => "{part / 100}.{(part % 100).zero_pad(2)}% of worth"
  }
}

pub fn Fact.show(self, value: Int) -> Text {
  match self {
    :pool | :occupant => @choices[value]
    :age => "{value}"
    :worth => dollars(value)
  }
}

// There are few values, so that a home is often just at, above or below a condition's.
fn Fact.random_value(self, edit rng: Rng) -> Int {
  match self {
    :pool | :occupant => rng.below(@choices.size)
    :age => pick(edit rng, [9, 10, 11])
    :worth => pick(edit rng, [99_999_99, 100_000_00, 100_000_01, 1_234_567_85])
  }
}

pub fn show_alternative(tests: [Test]) -> Text {
  if tests.is_empty() { return "always" }
  tests.map(each => "{each.fact.name} {each.symbol} {each.fact.show(each.value)}").join(" and ")
}

pub fn random_home(edit rng: Rng) -> Home {
  var home: Home = Map()
  for fact in Fact.all {
    if rng.below(12) > 0 { home[fact] = fact.random_value(edit rng) }
  }

  home
}

pub fn table_of(home: Home) -> Text {
  cells = Fact.all.map(fact => if home.get(fact) is some(value) { fact.show(value) } else { "" })
  "home,{Fact.all.map(fact => copy fact.name).join(",")}\nH1,\"{cells.join("\",\"")}\""
}

fn random_sum(edit rng: Rng) -> Sum {
  match rng.below(12) {
    0 => :share(pick(edit rng, [10_000, 5_000, 1_000, 750, 1, 12_345]))
    1 | 2 => :cents(rng.below(1_000_000))
    else => :cents(100 * rng.below(5_000))
  }
}

fn random_test(edit rng: Rng) -> Test {
  fact = pick(edit rng, Fact.all)
  symbols = ["=", "!=", "<", "<=", ">", ">="]
  symbol = symbols[rng.below(if fact.choices.is_empty() { 6 } else { 2 })]
  Test { fact, symbol, value: fact.random_value(edit rng) }
}

fn random_condition(edit rng: Rng) -> List<List<Test>> {
  if rng.below(3) == 0 { return [[]] }

  var alternatives = List<List<Test>>()
  for _ in 0..=rng.below(3) {
    alternatives.push(List.filled_by(1 + rng.below(2), _ => random_test(edit rng)))
  }

  alternatives
}

// Adds a line to the last file, and returns its place.
fn World.add_line(edit self, line: Str) -> Text {
  edit file = @files[@files.size - 1]
  file.contents += "{line}\n"
  "{file.name}:{file.contents.count("\n")}"
}

fn World.random_words(self, edit rng: Rng, label: Str) -> Words {
  var limits = List<(Text, Sum)>()
  if rng.below(4) > 0 { limits.push((label, random_sum(edit rng))) }

  // Several clauses state this limit, and they usually agree.
  if rng.below(6) == 0 {
    limits.push(
      (pick(edit rng, ["Cash", "CASH"]), :cents(if rng.below(10) == 0 { 201 } else { 200 }))
    )
  }

  clause = pick(edit rng, @items.filter(item => not item.is_term).map(item => item.id))
  used = pick(edit rng, @items.filter(item => item.is_term).map(item => item.id))
  Words {
    limits,
    deductible: if rng.below(8) == 0 { random_sum(edit rng) } else { none },
    gives_age: rng.below(20) == 0,
    reference: if rng.below(30) < @calm / 3 { clause } else { none },
    term: if rng.below(3) == 0 { used } else { none },
  }
}

fn World.write(edit self, edit rng: Rng, form: Str, item: Item, front: Str, position: Str = "") {
  name = if item.is_term { "" } else { "{item.id}{position}: " }
  place = @add_line("{front}{item.kind()} {name}{item.heading(form)}")

  // A clause that comes with subclauses needs no wording of its own.
  is_heading =
    form == item.origin and @items.any(inner => inner.parent == item.id) and rng.below(3) > 0
  pointer_count = if @has_pointers and rng.below(4) == 0 { 1 + rng.below(2) } else { 0 }
  margin = " ".repeat(front.size - front.trim_start().size + 2)
  var words = Words { has_bar_line: false }
  needs_bar_line = pointer_count == 0 or form != item.origin and not item.is_term
  if not is_heading and (needs_bar_line or rng.below(2) == 0) {
    words = @random_words(edit rng, item.id)
    _ = @add_line("{margin}{words.bar_line(form)}")
  }

  for _ in 0..pointer_count { words.pointers.push(@write_pointer(edit rng, margin)) }
  @edits.push(Edit { form, id: item.id, words, place })
}

fn Words.bar_line(self, form: Str) -> Text {
  var line = "| By {form}"
  for (label, sum) in @limits { line += " pay \{limit {label}: {sum.text()}}" }
  if @deductible is some(sum) { line += " less \{amount {sum.text()}}" }
  if @gives_age { line += ` aged {fact age}` }
  if @reference is some(id) { line += " \{ref {id}}" }
  if @term is some(id) { line += " [{id}]" }
  "{line}."
}

fn World.write_pointer(edit self, edit rng: Rng, margin: Str) -> Pointer {
  clauses = @items.filter(item => not item.is_term).map(item => item.id)
  ids = List.filled_by(if rng.below(5) == 0 { 2 } else { 1 }, _ => pick(edit rng, clauses))
  marks = ids.map(id => "\{ref {id}}")
  Pointer { ids, place: @add_line("{margin}? See {marks.join(" and ")}.") }
}

fn World.write_base(edit self, edit rng: Rng) {
  (a, b) = (section("a"), section("b"))
  a1 = a.beside(:under, "a1", base)
  outline = [
    (1, term("t6", base)),
    (1, a),
    (2, a1),
    (3, a1.beside(:under, "a11", base)),
    (2, a.beside(:under, "a2", base)),
    (1, term("t2", base)),
    (1, b),
    (2, b.beside(:under, "b1", base)),
    (1, term("t4", base)),
  ]

  @items = outline.map(each => each.1)
  @files.push(File { name: "base", contents: "base {base}: Home\n" })
  for (depth, item) in outline { @write(edit rng, base, item, "  ".repeat(depth)) }
}

fn World.endorse(edit self, edit rng: Rng, form: Str) {
  @files.push(File { name: "{form}.txt", contents: "endorsement {form}: Title of {form}\n" })
  condition = random_condition(edit rng)
  @conditions[form] = condition
  for at, tests in condition {
    opening = if tests.is_empty() { "" } else if at == 0 { "when " } else { "or when " }
    _ = @add_line("  {opening}{show_alternative(tests)}")
  }

  for (over, under) in copy @overrides {
    if over == form { _ = @add_line("  overrides {under}") }
  }

  // A busy world keeps its changes to the first section, where they meet.
  edit_count = @edits.size
  for item in copy @items {
    if @calm < 8 and item.path[0] != "a" { continue }
    match rng.below(@calm) {
      0 => @write(edit rng, form, item, "  replace ")
      1 => {
        place = @add_line("  strike {item.kind()} {item.id}")
        @edits.push(Edit { form, id: item.id, words: none, place })
      }
      else => {}
    }
  }

  if rng.below(3) == 0 {
    added = term("t{rng.below(8)}{form.lower_ascii()}", form)
    @items.push(added)
    @write(edit rng, form, added, "  add ")
  }

  while @edits.size == edit_count or rng.below(3) == 0 { @add_clause(edit rng, form) }
}

// Any clause can place the new one, even one that an endorsement added.
fn World.add_clause(edit self, edit rng: Rng, form: Str) {
  anchor = pick(edit rng, @items.filter(item => not item.is_term))
  slot = pick(edit rng, [Slot.before, :inside, :after])
  added = anchor.beside(slot, "n{@items.size.zero_pad(2)}", form)
  inner = added.beside(:under, "{added.id}s", form)
  has_inner = rng.below(4) == 0
  @items.push(added)
  if has_inner { @items.push(inner) }

  @write(edit rng, form, added, "  add ", " {slot.name} {anchor.id}")
  if has_inner { @write(edit rng, form, inner, "    ") }
}

pub fn random_world(edit rng: Rng, has_pointers: Bool) -> World {
  var world = World { calm: pick(edit rng, [5, 16, 30]), has_pointers }
  world.files.push(File { name: "facts", contents: "" })
  for fact in Fact.all { _ = world.add_line("fact {fact.name}: {fact.kind}") }
  world.write_base(edit rng)

  // An endorsement may amend those that were written before it, and usually overrides them.
  var order = codes
  rng.shuffle(edit order)
  for at, later in order {
    for earlier in order[..at] {
      match rng.below(8) {
        0 => {}
        1 | 2 => world.overrides.push((earlier, later))
        else => world.overrides.push((later, earlier))
      }
    }
  }

  for form in order { world.endorse(edit rng, form) }
  world.items.sort_by(item => item.path)
  rng.shuffle(edit world.files)
  world
}

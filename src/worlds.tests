// Makes random libraries for model.tests, both as plain values and as the files that say the same.
import random { Rng }
import ./library { File }

// A clause or a term. Sorting by path gives the reading order.
pub data Item { id: Text, is_term: Bool, path: List<Text>, parent: Text?, origin: Text }

pub data Words { limit: Int, reference: Text?, term: Text? }

// A change with no words is a strike.
pub data Edit { form: Text, id: Text, words: Words?, place: Text }

pub data World {
  files: List<File> = [],
  items: List<Item> = [],
  edits: List<Edit> = [],
  overrides: List<(Text, Text)> = [],
  calm: Int,  // The larger this is, the fewer clauses each endorsement changes.
}

pub const base = "F0"

// These are in order as text, and not as numbers.
pub const codes: List<Text> = ["F10", "F2", "F3", "F4"]

pub fn Item.kind(self) -> Str {
  if @is_term { "term" } else { "clause" }
}

// Each form has a heading of its own for a clause.
pub fn Item.heading(self, form: Str) -> Text {
  if @is_term { @id } else { "{@id.upper_ascii()}-{form}" }
}

// What belongs to a clause, in reading order.
table Slot | key: Text {
  before   | "0"
  itself   | "1"
  under    | "2"
  inside   | "3"
  after    | "4"
}

fn Item.beside(self, slot: Slot, id: Str, form: Str) -> Item {
  Item {
    id,
    is_term: false,
    path: @path[..@path.size - 1] + [slot.key, copy form, copy id, Slot.itself.key],
    parent: if slot is :under | :inside { @id } else { @parent },
    origin: form,
  }
}

fn section(id: Str) -> Item {
  Item { id, is_term: false, path: [copy id, Slot.itself.key], parent: none, origin: base }
}

// The terms come last, inside the definitions.
pub const definitions = "z"

fn term(id: Str, form: Str) -> Item {
  Item { id, is_term: true, path: [copy definitions, copy id], parent: definitions, origin: form }
}

fn pick<T: Copy>(edit rng: Rng, choices: [T]) -> T { choices[rng.below(choices.size)] }

// Adds a line to the last file, and returns its place.
fn World.add_line(edit self, line: Str) -> Text {
  edit file = @files[@files.size - 1]
  file.contents += "{line}\n"
  "{file.name}:{file.contents.count("\n")}"
}

fn World.random_words(self, edit rng: Rng) -> Words {
  clause = pick(edit rng, @items.filter(item => not item.is_term).map(item => item.id))
  used = pick(edit rng, @items.filter(item => item.is_term).map(item => item.id))
  Words {
    limit: rng.below(1000),
    reference: if rng.below(30) < @calm / 3 { clause } else { none },
    term: if rng.below(3) == 0 { used } else { none },
  }
}

fn World.write(edit self, edit rng: Rng, form: Str, item: Item, front: Str, position: Str = "") {
  heading = if item.is_term { "" } else { ": {item.heading(form)}" }
  place = @add_line("{front}{item.kind()} {item.id}{position}{heading}")
  words = @random_words(edit rng)
  @edits.push(Edit { form, id: item.id, words, place })

  var line =
    "{" ".repeat(front.size - front.trim_start().size + 2)}| \{limit {item.id}: ${words.limit}}"
  if words.reference is some(id) { line += " \{ref {id}}" }
  if words.term is some(id) { line += " [{id}]" }
  _ = @add_line(line)
}

fn World.write_base(edit self, edit rng: Rng) {
  (a, b) = (section("a"), section("b"))
  a1 = a.beside(:under, "a1", base)
  outline = [
    (1, term("t6", base)),
    (1, a),
    (2, a1),
    (3, a1.beside(:under, "a11", base)),
    (2, a.beside(:under, "a2", base)),
    (1, term("t2", base)),
    (1, b),
    (2, b.beside(:under, "b1", base)),
    (1, term("t4", base)),
  ]

  @items = outline.map(each => each.1)
  @files.push(File { name: "base", contents: "base {base}: Home\n" })
  for (depth, item) in outline { @write(edit rng, base, item, "  ".repeat(depth)) }
}

fn World.endorse(edit self, edit rng: Rng, form: Str) {
  @files.push(File { name: "{form}.txt", contents: "endorsement {form}: Title of {form}\n" })
  _ = @add_line("  when {form} = yes")
  for (over, under) in copy @overrides {
    if over == form { _ = @add_line("  overrides {under}") }
  }

  // A busy world keeps its changes to the first section, where they meet.
  edit_count = @edits.size
  for item in copy @items {
    if @calm < 8 and item.path[0] != "a" { continue }
    match rng.below(@calm) {
      0 => @write(edit rng, form, item, "  replace ")
      1 => {
        place = @add_line("  strike {item.kind()} {item.id}")
        @edits.push(Edit { form, id: item.id, words: none, place })
      }
      else => {}
    }
  }

  if rng.below(3) == 0 {
    added = term("t{rng.below(8)}{form.lower_ascii()}", form)
    @items.push(added)
    @write(edit rng, form, added, "  add ")
  }

  while @edits.size == edit_count or rng.below(3) == 0 { @add_clause(edit rng, form) }
  _ = @add_line("fact {form}: yes or no")
}

// Any clause can place the new one, even one that an endorsement added.
fn World.add_clause(edit self, edit rng: Rng, form: Str) {
  anchor = pick(edit rng, @items.filter(item => not item.is_term))
  slot = pick(edit rng, [Slot.before, :inside, :after])
  added = anchor.beside(slot, "n{@items.size.zero_pad(2)}", form)
  @items.push(added)
  @write(edit rng, form, added, "  add ", " {slot.name} {anchor.id}")

  if rng.below(4) == 0 {
    inner = added.beside(:under, "{added.id}s", form)
    @items.push(inner)
    @write(edit rng, form, inner, "    ")
  }
}

pub fn random_world(edit rng: Rng) -> World {
  var world = World { calm: pick(edit rng, [5, 16, 30]) }
  world.write_base(edit rng)

  // An endorsement may amend those that were written before it, and usually overrides them.
  var order = codes
  rng.shuffle(edit order)
  for at, later in order {
    for earlier in order[..at] {
      match rng.below(8) {
        0 => {}
        1 | 2 => world.overrides.push((earlier, later))
        else => world.overrides.push((later, earlier))
      }
    }
  }

  for form in order { world.endorse(edit rng, form) }
  world.items.sort_by(item => item.path)
  rng.shuffle(edit world.files)
  world
}

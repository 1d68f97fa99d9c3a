// Compares the documents for random libraries with those of a slow model of the rules.
import random { Rng }
import ./documents
import ./homes
import ./library { File }
import ./policy

// A clause or a term. Sorting by path gives the reading order, and a subclause's path is its
// parent's, a dot and more. The terms are under "z".
data Item { id: Text, path: Text, origin: Int }
data Words { reference: Text?, term: Text?, limit: Int }

// Form 0 is the base. A change with no words is a strike.
data Edit { form: Int, id: Text, words: Words? }

data World {
  text: Text = "",  // The same library, as the program reads it.
  items: List<Item> = [],
  edits: List<Edit> = [],
  attached: List<Int> = [0],
  overrides: List<(Int, Int)> = [],
}

const base_paths: List<Text> = ["a", "a.1", "a.1.1", "a.2", "b", "b.1", "z.1", "z.2", "z.3"]

fn Item.is_term(self) -> Bool { @path.starts_with("z.") }

fn Item.kind(self) -> Str {
  if @is_term() { "term" } else { "clause" }
}

fn id_at(path: Str) -> Text { path.replace(".", "") }

fn World.write(edit self, edit rng: Rng, form: Int, item: Item, front: Str, position: Str = "") {
  words = Words {
    reference: if rng.below(4) == 0 { id_at(base_paths[rng.below(6)]) } else { none },
    term: if rng.below(3) == 0 { "z{rng.below(3) + 1}" } else { none },
    limit: rng.below(1000),
  }

  @edits.push(Edit { form, id: item.id, words })
  @text += "{front}{item.kind()} {item.id}{position}"
  if not item.is_term() { @text += ": {item.id.upper_ascii()}" }
  @text += "\n{" ".repeat(front.size + 2)}| \{limit {item.id}: ${words.limit}}"
  if words.reference is some(id) { @text += " \{ref {id}}" }
  if words.term is some(id) { @text += " [{id}]" }
  @text += "\n"
}

fn World.endorse(edit self, edit rng: Rng, form: Int) {
  @text += "fact f{form}: yes or no\nendorsement F{form}: Title\n  when f{form} = yes\n"
  if rng.below(4) > 0 { @attached.push(form) }
  for (over, under) in copy @overrides {
    if over == form { @text += "  overrides F{under}\n" }
  }

  for item in copy @items {
    match rng.below(16) {
      0 | 1 => @write(edit rng, form, item, "  replace ")
      2 => {
        @text += "  strike {item.kind()} {item.id}\n"
        @edits.push(Edit { form, id: item.id, words: none })
      }
      else => {}
    }
  }

  anchor = base_paths[rng.below(6)]
  (position, joint) = if rng.below(2) == 0 { ("inside", ".9") } else { ("after", "~") }
  added = Item { id: "n{form}", path: "{anchor}{joint}{form}", origin: form }
  @write(edit rng, form, added, "  add ", " {position} {id_at(anchor)}")
  @items.push(added)
}

fn random_world(edit rng: Rng) -> World {
  var world = World { text: "base F0: Title\n" }
  for path in base_paths {
    item = Item { id: id_at(path), path, origin: 0 }
    world.write(
      edit rng,
      0,
      item,
      "  ".repeat(if item.is_term() { 1 } else { path.count(".") + 1 }),
    )
    world.items.push(item)
  }

  for (a, b) in [(1, 2), (1, 3), (2, 3)] {
    if rng.below(4) > 0 {
      world.overrides.push(if rng.below(2) == 0 { (a, b) } else { (b, a) })
    }
  }

  for form in 1..=3 { world.endorse(edit rng, form) }
  world.items.sort_by(item => item.path)
  world
}

data Refused {}

fn World.beats(self, a: Int, b: Int) -> Bool { a == b or b == 0 or @overrides.has((a, b)) }

// Returns the change whose words the item has, or none if the policy doesn't have the item.
fn World.survivor(self, item: Item) -> Edit? {
  live = @edits.filter(change => @attached.has(change.form))
  var rivals = live.filter(change => change.id == item.id)
  if not @attached.has(item.origin) {
    if rivals.any(change => change.words is not none) { fail Refused {} }
    return none
  }

  var is_orphan = false
  for outer in @items {
    if not item.path.starts_with("{outer.path}.") or @survivor(outer) is not none { continue }
    is_orphan = true
    rivals += live.filter(change => change.id == outer.id and change.words is none)
  }

  if rivals.any(a => rivals.any(b => not @beats(a.form, b.form) and not @beats(b.form, a.form))) {
    fail Refused {}
  }

  winner = rivals.first_where(a => rivals.all(b => @beats(a.form, b.form))) else fail Refused {}
  if winner.words is none { return none }
  if is_orphan { fail Refused {} }
  winner
}

fn parent_of(path: Str) -> Str {
  if path.cut_last('.') is (parent, some(_)) { parent } else { "" }
}

fn number_of(path: Str, paths: [Text]) -> Text {
  parent = parent_of(path)
  own = paths.count(other => parent_of(other) == parent and other <= path)
  if parent.is_empty() { "{own}" } else { "{number_of(parent, paths)}.{own}" }
}

// The words of each document's main part, without its layout.
data Papers { wording: Text = "", limits: Text = "", trail: Text = "" }

fn World.expected(self) -> Papers {
  var standing = List<(Item, Int, Words)>()
  for item in @items {
    if @survivor(item) is some(Edit { form, words: some(words), .. }) {
      standing.push((item, form, words))
    }
  }

  var kept = standing.filter(each => not each.0.is_term())
  for _ in 0..3 {
    kept =
      standing.filter(each => not each.0.is_term() or kept.any(user => user.2.term == each.0.id))
  }

  paths = kept.map(each => each.0.path) + ["z"]
  var papers = Papers {}
  for (item, form, words) in kept {
    if item.is_term() and not papers.wording.contains("DEFINITIONS") {
      papers.wording += "{number_of("z", paths)} DEFINITIONS "
    }

    number = number_of(item.path, paths)
    heading = if item.is_term() { "\"{item.id}\"" } else { item.id.upper_ascii() }
    papers.trail += "{number} {heading} F{form} "
    papers.limits += "{item.id} ${words.limit} {number} "
    papers.wording += "{number} {heading} ${words.limit} "
    if words.reference is some(id) {
      target = kept.first_where(each => each.0.id == id) else fail Refused {}
      papers.wording += "{number_of(target.0.path, paths)} "
    }

    if words.term is some(id) {
      if not kept.any(each => each.0.id == id) { fail Refused {} }
      papers.wording += "\"{id}\" "
    }
  }

  papers
}

// Leaves out the trail's file names and overridden changes.
fn words_after(text: Str, start: Str) -> Text {
  var found = ""
  for line in (text.cut_text(start).1 else "").lines() {
    if line.contains("overrides") or line == "  none" { continue }
    for word in line.words() {
      if not word.starts_with("(") { found += "{word} " }
    }
  }

  found
}

fn World.actual(self) -> Papers? {
  source = library.read([File { name: "f", contents: @text }])
  cells = [1, 2, 3].map(form => if @attached.has(form) { "yes" } else { "no" }).join(",")
  all = homes.read("f", "home,f1,f2,f3\nH1,{cells}", source.facts)
  issued = policy.issue(source, all[0]) catch _ { return none }
  trail = documents.trail_text(issued)
  Papers {
    wording: words_after(documents.policy_text(issued), "\n\n\n"),
    limits: words_after(documents.limits_text(issued), "Clause\n"),
    trail: words_after(trail.cut_text("Struck out").0, "Clauses\n"),
  }
}

test "random libraries give the model's documents, or are withheld by both" {
  set_time_limit(120s)
  var rng = random.new(1), issued = 0
  for _ in 0..5_000 {
    world = random_world(edit rng)
    expected: Papers? = world.expected() catch _ { none }
    expect (world.text, world.attached, world.actual()) == (world.text, world.attached, expected)
    if expected is not none { issued += 1 }
  }

  // Both outcomes have to be common for the comparison to mean much.
  expect 1_000 < issued < 4_000
}

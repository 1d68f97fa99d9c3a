// Compares the documents for random libraries with those of a slow model of the rules.
import random
import ./documents
import ./homes
import ./library { Library }
import ./policy
import ./worlds { Edit, Item, Words, World, base, codes, definitions }

// Why a policy is withheld.
type Refusal = dispute | defect

// The documents without their layout.
data Papers { wording: Text, limits: List<Text>, trail: List<Text> }
type Answer = issued(Papers) | withheld(Refusal)

// One home's view of a library.
data Model { world: read World, attached: List<Text> }

fn Model.beats(self, a: Edit, b: Edit) -> Bool {
  a.form == b.form or b.form == base or @world.overrides.has((a.form, b.form))
}

// The clauses that the item is inside, nearest first.
fn Model.around(self, item: Item) -> List<Item> {
  parent = @world.items.first_where(outer => outer.id == item.parent) else return []
  [copy parent] + @around(parent)
}

// The form that adds the item comes first.
fn Model.edits_to(self, item: Item) -> List<Edit> {
  @world.edits
    .filter(change => change.id == item.id and @attached.has(change.form))
    .sorted_by(change => (change.form != item.origin, change.form[..]))
}

// Returns the change that decides the item, and then those that it overrides. Returns none if the
// policy never had the item.
fn Model.history(self, item: Item) -> List<Edit>? {
  var rivals = @edits_to(item)
  if not @attached.has(item.origin) {
    if rivals.any(change => change.words is not none) { fail Refusal.dispute }
    return none
  }

  var is_orphan = false
  for outer in @around(item) {
    decided = @history(outer)
    if decided is some([Edit { words: some(_), .. }, ..]) { continue }
    is_orphan = true
    if decided is not none {
      rivals += @edits_to(outer).filter(change => change.words is none)
    }
  }

  if rivals.any(a => rivals.any(b => not @beats(a, b) and not @beats(b, a))) {
    fail Refusal.dispute
  }

  winner = rivals.first_where(a => rivals.all(b => @beats(a, b))) else fail Refusal.dispute
  if is_orphan and winner.words is not none { fail Refusal.dispute }
  [winner] + rivals.filter(change => change.form != winner.form)
}

data Kept { item: Item, words: Words, history: List<Edit> }

fn number_of(id: Str, kept: [Kept]) -> Text {
  if id == definitions { return "{kept.count(each => each.item.parent is none) + 1}" }
  item = (kept.first_where(each => each.item.id == id) else fail Refusal.defect).item
  own = kept.count(other => other.item.parent == item.parent and other.item.path <= item.path)
  if item.parent is some(parent) { "{number_of(parent, kept)}.{own}" } else { "{own}" }
}

fn trail_lines(label: Str, history: [Edit]) -> List<Text> {
  var lines: List<Text> = ["{label} {history[0].form} ({history[0].place})"]
  for loser in history[1..] {
    what = if loser.words is none { "strike" } else { "wording" }
    lines.push("overrides the {what} in {loser.form} ({loser.place})")
  }

  lines
}

fn or_none(lines: [Text]) -> List<Text> {
  if lines.is_empty() { ["none"] } else { lines }
}

fn Model.papers(self) -> Papers {
  var standing = List<Kept>(), struck = List<Text>()
  for item in @world.items {
    history = @history(item) else continue
    if history[0].words is some(words) {
      standing.push(Kept { item, words, history })
    } else {
      struck += trail_lines("{item.kind()} '{item.id}'", history)
    }
  }

  var kept = standing.filter(each => not each.item.is_term)
  for _ in 0..standing.size - kept.size {
    kept = standing.filter(
      each => not each.item.is_term or kept.any(user => user.words.term == each.item.id)
    )
  }

  var body = "", limits = List<Text>(), sources = List<Text>()
  for Kept { item, words, history } in kept {
    if item.is_term and not body.contains("DEFINITIONS") {
      body += " {number_of(definitions, kept)} DEFINITIONS"
    }

    number = number_of(item.id, kept)
    heading = if item.is_term { "\"{item.id}\"" } else { item.heading(history[0].form) }
    sources += trail_lines("{number} {heading}", history)
    limits.push("{item.id} ${words.limit} {number}")
    body += " {number} {heading} ${words.limit}"
    if words.reference is some(id) { body += " {number_of(id, kept)}" }
    if words.term is some(id) {
      if not kept.any(each => each.item.id == id) { fail Refusal.defect }
      body += " \"{id}\""
    }
  }

  endorsements = @attached.filter(form => form != base)
  var front = "Home ({base}) Policy wording for home H1"
  if not endorsements.is_empty() {
    front += " These endorsements are already written into the wording below:"
    for form in endorsements { front += " {form} Title of {form}" }
  }

  if kept.any(each => each.item.is_term) {
    front += " Words in double quotation marks are defined in clause {number_of(definitions, kept)}."
  }

  Papers {
    wording: front + body,
    limits: ["Home ({base})", "Summary of limits for home H1"]
      + if limits.is_empty() {
        ["The wording states no limits."]
      } else {
        ["Limit Amount Clause"] + limits
      },
    trail: [
      "Home ({base})",
      "Trail of sources for home H1",
      "Endorsements, and why each is attached",
    ]
      + or_none(endorsements.map(form => "{form} Title of {form} {form} = yes"))
      + ["Clauses"]
      + or_none(sources)
      + ["Struck out"]
      + or_none(struck),
  }
}

fn plain_lines(text: Str) -> List<Text> {
  text.lines().filter(line => not line.is_blank()).map(line => line.words().list().join(" "))
}

fn actual(source: Library, table_of_homes: Str) -> Answer {
  home = homes.read("f", table_of_homes, source.facts)[0]
  issued = policy.issue(source, home) catch e {
    return :withheld(match e.reasons[0] {
      :disputed(_, _) => :dispute
      :defective(_) => :defect
      else => panic("the model has no such home")
    })
  }

  :issued(Papers {
    wording: plain_lines(documents.policy_text(issued)).join(" "),
    limits: plain_lines(documents.limits_text(issued)),
    trail: plain_lines(documents.trail_text(issued)),
  })
}

test "random libraries give the model's documents, or are withheld by both" {
  set_time_limit(120s)
  var rng = random.new(1), issued = 0
  for _ in 0..5_000 {
    world = worlds.random_world(edit rng)
    attached = codes.filter(_ => rng.below(4) > 0)
    cells = codes.map(form => if attached.has(form) { "yes" } else { "no" })
    home = "home,{codes.join(",")}\nH1,{cells.join(",")}"

    model = Model { world, attached: [copy base] + attached }
    expected: Answer = Answer.issued(model.papers()) catch refusal { :withheld(refusal) }
    expect (world.files, home, actual(library.read(world.files), home))
      == (world.files, home, expected)
    if expected is :issued(_) { issued += 1 }
  }

  // Both outcomes have to be common for the comparison to mean much.
  expect 1_000 < issued < 4_000
}

// Compares the documents for random libraries with those of a slow model of the rules.
import random
import ./contract { Contract }
import ./differences
import ./documents
import ./homes
import ./library { Library }
import ./policy
import ./worlds { Edit, Home, Item, Sum, Test, Words, World, base, codes, definitions, dollars }

// Why a policy is withheld.
type Refusal = undecided | dispute | no_clause | defect | two_amounts

// The documents without their layout.
data Papers { wording: Text, limits: List<Text>, trail: List<Text> }
type Answer = issued(Papers) | withheld(Refusal)

// One home's view of a library. `attached` has each form's code, and why it's attached.
data Model { world: read World, home: read Home, attached: Map<Text, Text> }

// If the fact is blank, the answer is `guess`.
fn passes(home: Home, wanted: Test, guess: Bool) -> Bool {
  value = home.get(wanted.fact) else return guess
  if value == wanted.value { return ["=", "<=", ">="].has(wanted.symbol) }
  wanted.symbol == "!=" or wanted.symbol.starts_with(if value < wanted.value { "<" } else { ">" })
}

fn expected(world: World, home: Home) -> Papers { model_of(world, home).papers() }

fn model_of(world: World, home: Home) -> Model {
  var attached = Map<Text, Text>()
  attached[base] = ""
  for form in codes {
    condition = world.conditions[form]
    if condition.first_where(tests => tests.all(each => passes(home, each, false))) is some(met) {
      attached[form] = worlds.show_alternative(met)
    } else if condition.any(tests => tests.all(each => passes(home, each, true))) {
      fail Refusal.undecided
    }
  }

  Model { world, home, attached }
}

fn Model.detail(self, fact: worlds.Fact) -> Int { @home.get(fact) else fail Refusal.defect }

fn Model.cents(self, sum: Sum) -> Int {
  match sum {
    :cents(cents) => cents
    :share(part) => {
      exact = @detail(:worth) * part
      exact / 10_000 + if exact % 10_000 >= 5_000 { 1 } else { 0 }
    }
  }
}

fn Model.beats(self, a: Edit, b: Edit) -> Bool {
  a.form == b.form or b.form == base or @world.overrides.has((a.form, b.form))
}

// The clauses that the item is inside, nearest first.
fn Model.around(self, item: Item) -> List<Item> {
  parent = @world.items.first_where(outer => outer.id == item.parent) else return []
  [copy parent] + @around(parent)
}

// The form that adds the item comes first.
fn Model.edits_to(self, item: Item) -> List<Edit> {
  @world.edits
    .filter(change => change.id == item.id and @attached.has(change.form))
    .sorted_by(change => (change.form != item.origin, change.form[..]))
}

// Returns the change that decides the item, and then those that it overrides. Returns none if the
// policy never had the item.
fn Model.history(self, item: Item) -> List<Edit>? {
  var rivals = @edits_to(item)
  if not @attached.has(item.origin) {
    if rivals.any(change => change.words is not none) { fail Refusal.dispute }
    return none
  }

  var is_orphan = false
  for outer in @around(item) {
    decided = @history(outer)
    if decided is some([Edit { words: some(_), .. }, ..]) { continue }
    is_orphan = true
    if decided is not none {
      rivals += @edits_to(outer).filter(change => change.words is none)
    }
  }

  if rivals.any(a => rivals.any(b => not @beats(a, b) and not @beats(b, a))) {
    fail Refusal.dispute
  }

  winner = rivals.first_where(a => rivals.all(b => @beats(a, b))) else fail Refusal.dispute
  if is_orphan and winner.words is not none { fail Refusal.dispute }
  [winner] + rivals.filter(change => change.form != winner.form)
}

data Kept { item: Item, words: Words, history: List<Edit> }

fn number_of(id: Str, kept: [Kept]) -> Text {
  if id == definitions { return "{kept.count(each => each.item.parent is none) + 1}" }
  item = (kept.first_where(each => each.item.id == id) else fail Refusal.defect).item
  own = kept.count(other => other.item.parent == item.parent and other.item.path <= item.path)
  if item.parent is some(parent) { "{number_of(parent, kept)}.{own}" } else { "{own}" }
}

fn trail_lines(label: Str, history: [Edit]) -> List<Text> {
  var lines: List<Text> = ["{label} {history[0].form} ({history[0].place})"]
  for loser in history[1..] {
    what = if loser.words is none { "strike" } else { "wording" }
    lines.push("overrides the {what} in {loser.form} ({loser.place})")
  }

  lines
}

fn section(caption: Str, lines: [Text]) -> List<Text> {
  if lines.is_empty() { [copy caption, "none"] } else { [copy caption] + lines }
}

// Leaves out the terms that nothing uses.
fn in_use(standing: [Kept]) -> List<Kept> {
  var kept = standing.filter(each => not each.item.is_term)
  for _ in 0..standing.size - kept.size {
    kept = standing.filter(
      each => not each.item.is_term or kept.any(user => user.words.term == each.item.id)
    )
  }

  kept
}

fn Kept.heading(self) -> Text {
  typed = @item.heading(@history[0].form)
  if @item.is_term { "\"{typed}\"" } else { typed }
}

fn Kept.label(self, kept: [Kept]) -> Text { "{number_of(@item.id, kept)} {@heading()}" }

// What the clause's ? lines print, given what each of their references does.
fn Kept.pointer_text<E>(self, show: fn(Text) -> Text fails E) -> Text {
  @words.pointers.map(pointer => " See {pointer.ids.map(id => show(id)).join(" and ")}.").join("")
}

// This stops before any ? lines.
fn Model.clause_text(self, clause: Kept, kept: [Kept]) -> Text {
  words = clause.words
  if not words.has_bar_line { return clause.label(kept) }

  var text = "{clause.label(kept)} By {clause.history[0].form}"
  for (_, sum) in words.limits { text += " pay {dollars(@cents(sum))}" }
  if words.deductible is some(sum) { text += " less {dollars(@cents(sum))}" }
  if words.gives_age { text += " aged {@detail(:age)}" }
  if words.reference is some(id) { text += " {number_of(id, kept)}" }
  if words.term is some(id) {
    if not kept.any(each => each.item.id == id) { fail Refusal.defect }
    text += " \"{id}\""
  }

  "{text}."
}

fn Model.endorsements(self) -> List<Text> { @attached.keys().filter(form => form != base) }

// The endorsement's line in the policy's list, if it has one. This goes by what became of each of
// its own changes, and not by the lists of what was overridden.
fn Model.listing(self, form: Str, kept: [Kept]) -> Text? {
  var has_part = false, has_lost = false
  for item in @world.items {
    change =
      @world.edits.first_where(each => each.form == form and each.id == item.id) else continue
    if kept.first_where(each => each.item.id == item.id) is some(printed) {
      if printed.history[0].form == form { has_part = true } else { has_lost = true }
    } else if not item.is_term and @attached.has(item.origin) {
      // Lines that drop out aren't lost to another form.
      if change.words is none {
        has_part = true
      } else if @history(item)?.first() != change {
        has_lost = true
      }
    }
  }

  if not has_part { return none }
  "{form} Title of {form}{if has_lost { " (in part)" } else { "" }}"
}

fn Model.wording(self, kept: [Kept]) -> Text {
  var text = "Home ({base}) Policy wording for home H1"
  listed = @endorsements().filter_map(form => @listing(form, kept))
  if not listed.is_empty() {
    text += " These endorsements are already written into the wording below: {listed.join(" ")}"
  }

  first_term = kept.find_where(each => each.item.is_term)
  number = number_of(definitions, kept)
  if first_term is not none {
    text += " Words in double quotation marks are defined in clause {number}."
  }

  for at, clause in kept {
    if at == first_term { text += " {number} DEFINITIONS" }
    text += " {@clause_text(clause, kept)}{clause.pointer_text(id => number_of(id, kept))}"
  }

  text
}

fn Model.limits(self, kept: [Kept]) -> List<Text> {
  var lines = List<Text>(), stated = List<(Text, Int)>()
  for clause in kept {
    for (label, sum) in clause.words.limits {
      cents = @cents(sum)
      if stated.any(other => other.0 == label.lower_ascii() and other.1 != cents) {
        fail Refusal.two_amounts
      }

      stated.push((label.lower_ascii(), cents))
      lines.push("{label} {dollars(cents)} {number_of(clause.item.id, kept)}")
    }
  }

  top = if lines.is_empty() { "The wording states no limits." } else { "Limit Amount Clause" }
  ["Home ({base})", "Summary of limits for home H1", copy top] + lines
}

// Whether the policy has wording for the item, or for a clause at any depth inside it. `path` has
// the clauses that ? lines have led to so far, and a circle of them holds itself up.
fn Model.has_wording_in(self, id: Text, path: [Text] = []) -> Bool {
  if path.has(id) { return true }
  for other in @world.items {
    if other.id != id and not @around(other).any(outer => outer.id == id) { continue }
    some([Edit { words: some(words), .. }, ..]) = @history(other) else continue
    targets = words.pointers.flat_map(pointer => pointer.ids)
    if words.has_bar_line or targets.any(target => @has_wording_in(target, path + [id])) {
      return true
    }
  }

  false
}

// Returns what the policy has, and the trail's lines on what it doesn't.
fn Model.fold(self) -> (List<Kept>, List<Text>) {
  var standing = List<Kept>()
  for item in @world.items {
    history = @history(item) else continue
    words = history[0].words else continue
    pointers = words.pointers.filter(pointer => pointer.ids.any(id => @has_wording_in(id)))
    if @has_wording_in(item.id) {
      standing.push(Kept { item, words: Words { ..words, pointers }, history })
    }
  }

  if standing.all(each => each.item.is_term) { fail Refusal.no_clause }
  kept = in_use(standing)
  (kept, @world.items.flat_map(item => @struck_lines(item, kept)))
}

fn Model.struck_lines(self, item: Item, kept: [Kept]) -> List<Text> {
  history = @history(item) else return []
  label = "{item.kind()} '{item.id}'"
  words = history[0].words else return trail_lines(label, history)
  var lines = List<Text>()
  if not kept.any(each => each.item == item) {
    if item.is_term { return [] }
    lines.push("{label} nothing is left in it")
    if history.size > 1 and not words.pointers.is_empty() {
      lines += trail_lines("", history).map(line => copy line.trim())
    }
  }

  for pointer in words.pointers {
    if kept.any(each => pointer.ids.has(each.item.id)) { continue }
    origin = "{history[0].form} ({pointer.place})"
    lines.push("a line of {label} {origin}, which refers to no clause in this policy")
  }

  lines
}

fn Model.papers(self) -> Papers {
  (kept, struck) = @fold()
  var trail: List<Text> = ["Home ({base})", "Trail of sources for home H1"]
  trail += section(
    "Endorsements, and why each is attached",
    @endorsements().map(form => "{form} Title of {form} {@attached[form]}"),
  )
  trail += section("Clauses", kept.flat_map(each => trail_lines(each.label(kept), each.history)))
  trail += section("Struck out", struck)
  Papers { wording: @wording(kept), limits: @limits(kept), trail }
}

fn plain_lines(text: Str) -> List<Text> {
  text.lines().filter(line => not line.is_blank()).map(line => line.words().list().join(" "))
}

fn actual(source: Library, table_of_homes: Str) -> Answer {
  home = homes.read("f", table_of_homes, source.facts)[0]
  issued = policy.issue(source, home) catch e {
    return :withheld(match e.reasons[0] {
      :undecided(_, _) => :undecided
      :disputed(_, _) => :dispute
      :defective(:no_clause) => :no_clause
      :defective(_) => :defect
      :two_amounts(_, _) => :two_amounts
      :bad_cell(_) => panic("the model's homes are well formed")
    })
  }

  :issued(Papers {
    wording: plain_lines(documents.policy_text(issued)).join(" "),
    limits: plain_lines(documents.limits_text(issued)),
    trail: plain_lines(documents.trail_text(issued)),
  })
}

test "random libraries give the model's documents, or are withheld by both" {
  set_time_limit(120s)
  var rng = random.new(1), issued = 0, withheld = Map<Refusal, Int>()
  var in_part = 0, left_off = 0, emptied = 0, pointed = 0, cut_clause = 0, cut_term = 0
  for round in 0..10_000 {
    world = worlds.random_world(edit rng, has_pointers: round >= 5_000)
    source = library.read(world.files)
    for _ in 0..3 {
      home = worlds.random_home(edit rng)
      cells = worlds.table_of(home)
      answer: Answer = Answer.issued(expected(world, home)) catch refusal { :withheld(refusal) }
      expect (world.files, cells, actual(source, cells)) == (world.files, cells, answer)
      if answer is :withheld(refusal) { withheld.increment(refusal) } else { issued += 1 }
      if answer is :issued(papers) and papers.trail.any(line => line.starts_with("F2 Title")) {
        if papers.wording.contains("Title of F2 (in part)") { in_part += 1 }
        if not papers.wording.contains("Title of F2") { left_off += 1 }
      }

      if answer is :issued(papers) and papers.trail.any(line => line.ends_with("left in it")) {
        emptied += 1
      }

      if answer is :issued(papers) {
        if papers.wording.contains(" See ") { pointed += 1 }
        if papers.trail.any(line => line.starts_with("a line of clause")) { cut_clause += 1 }
        if papers.trail.any(line => line.starts_with("a line of term")) { cut_term += 1 }
      }
    }
  }

  // Every outcome has to be common for the comparison to mean much.
  expect issued > 3_000
  for refusal in Refusal.all {
    expect (withheld.get(refusal) else 0) > if refusal is :no_clause { 20 } else { 300 }
  }

  expect in_part > 50 and left_off > 50 and emptied > 300
  expect pointed > 1_000 and cut_clause > 300 and cut_term > 50
}

// A clause or a definition, as a notice sees it.
data Entry {
  id: Text,
  is_term: Bool,
  parent: Text?,
  number: Text,
  heading: Text,
  quoted: Text,
  // This has each limit's label and each reference's clause, and not what they print.
  compared: Text,
  term: Text?,
  limits: List<(Text, Int)>,
}

fn Model.entry(self, clause: Kept, kept: [Kept]) -> Entry {
  (item, words, form) = (clause.item, clause.words, clause.history[0].form)
  heading = clause.heading()
  var quoted = copy @clause_text(clause, kept).trim_prefix("{number_of(item.id, kept)} ")
  if words.reference is some(id) {
    target = kept.first_where(each => each.item.id == id) else fail Refusal.defect
    end = words.term.map(used => " \"{used}\".") else "."
    quoted = "{quoted.trim_suffix(end)} ({target.item.heading(target.history[0].form)}){end}"
  }

  quoted += clause.pointer_text(id => {
    target = kept.first_where(each => each.item.id == id) else fail Refusal.defect
    "{number_of(id, kept)} ({target.item.heading(target.history[0].form)})"
  })

  var compared = "{heading} {if words.has_bar_line { form[..] } else { "-" }}"
  for (label, _) in words.limits { compared += " limit {label.lower_ascii()}" }
  if words.deductible is some(sum) { compared += " less {@cents(sum)}" }
  if words.gives_age { compared += " aged {@detail(:age)}" }
  compared += " see {words.reference else "-"} and {words.term else "-"}"
  compared += clause.pointer_text(id => id)

  var limits = List<(Text, Int)>()
  for (label, sum) in words.limits { limits.push((label, @cents(sum))) }
  Entry {
    id: item.id,
    is_term: item.is_term,
    parent: item.parent,
    number: number_of(item.id, kept),
    heading,
    quoted,
    compared,
    term: words.term,
    limits,
  }
}

fn Model.entries(self) -> List<Entry> {
  (kept, _) = @fold()
  var entries = List<Entry>()
  for clause in kept { entries.push(@entry(clause, kept)) }
  entries
}

fn entry_for(id: Text?, entries: [Entry]) -> Entry? { entries.first_where(each => each.id == id) }

fn amount_of(label: Str, entries: [Entry]) -> Int? {
  limits = entries.flat_map(each => each.limits)
  limits.first_where(each => each.0.lower_ascii() == label.lower_ascii())?.1
}

fn limit_lines(was: [Entry], now: [Entry]) -> List<Text> {
  var lines = List<Text>(), seen = List<Text>()
  for (label, _) in now.flat_map(each => each.limits) + was.flat_map(each => each.limits) {
    if seen.has(label.lower_ascii()) { continue }
    seen.push(label.lower_ascii())
    match (amount_of(label, was), amount_of(label, now)) {
      (some(a), some(b)) if a < b => lines.push("{label} {dollars(a)} {dollars(b)} raised")
      (some(a), some(b)) if a > b => lines.push("{label} {dollars(a)} {dollars(b)} lowered")
      (none, some(b)) => lines.push("{label} none {dollars(b)} new")
      (some(a), none) => lines.push("{label} {dollars(a)} none gone")
      else => {}
    }
  }

  lines
}

// Each entry marks at most one term, so there is just one chain to follow.
fn depends_on(clause: Entry, term: Str, entries: [Entry]) -> Bool {
  var next = clause.term
  for _ in 0..entries.size {
    if next == term { return true }
    next = entry_for(next, entries)?.term
  }

  false
}

fn place_of(clause: Entry, age: Str, entries: [Entry]) -> Text {
  outer = entry_for(clause.parent, entries) else return "at the top level"
  "inside {age} {outer.number} ({outer.heading})"
}

fn changed_line(a: Entry, b: Entry, was: [Entry], now: [Entry]) -> Text {
  var line = "old {a.number}, new {b.number}"
  if a.parent != b.parent {
    line += " It was {place_of(a, "old", was)}. It is now {place_of(b, "new", now)}."
  }

  if b.is_term {
    users = now.filter(each => not each.is_term and depends_on(each, b.id, now))
    line += " In your new policy, it is used by clause{if users.size > 1 { "s" } else { "" }}"
    line += " {users.map(each => each.number).join(", ")}."
  }

  "{line} Was (old numbers): {a.quoted} Now (new numbers): {b.quoted}"
}

fn expected_notice(was: [Entry], now: [Entry]) -> Text {
  var changed = List<Text>(), added = List<Text>(), renumbered = List<Text>()
  for b in now {
    match entry_for(b.id, was) {
      none => added.push("new {b.number} {b.quoted}")
      some(a) if a.compared != b.compared or a.parent != b.parent =>
        changed.push(changed_line(a, b, was, now))
      some(a) if a.number != b.number =>
        renumbered.push("old {a.number} new {b.number} {b.heading}")
      some(_) => {}
    }
  }

  gone = was.filter(a => entry_for(a.id, now) is none)
  sections = [
    ("Limits Limit Old amount New amount", limit_lines(was, now)),
    (
      "Removed The numbers here are those of your old policy.",
      gone.map(a => "old {a.number} {a.quoted}"),
    ),
    ("Changed", changed),
    ("Added The numbers here are those of your new policy.", added),
    ("Renumbered", renumbered),
  ].filter(each => not each.1.is_empty())
  text = sections.map(((caption, lines)) => "{caption} {lines.join(" ")}").join(" ")
  "Home ({base}) Notice of changes for home H1 {if text.is_empty() { "Nothing has changed." } else { text }}"
}

// Each policy renews the one before it, which may be from the same library or from another.
test "random renewals give the model's notice" {
  set_time_limit(120s)
  var rng = random.new(2), previous: (Contract, List<Entry>)? = none, seen = Map<Text, Int>()
  outcomes = [
    "Nothing has", "raised", "lowered", "  new\n", "gone", "Removed", "Changed", "Added",
    "Renumbered", "It was inside", "It was at the top", "by clause ", "by clauses ",
  ]

  for round in 0..10_000 {
    world = worlds.random_world(edit rng, has_pointers: round >= 5_000)
    source = library.read(world.files)
    for _ in 0..3 {
      home = worlds.random_home(edit rng)
      row = homes.read("f", worlds.table_of(home), source.facts)[0]
      issued = policy.issue(source, row) catch _ { continue }
      now = model_of(world, home).entries()
      if previous is some((earlier, was)) {
        text = documents.changes_text(earlier, issued, differences.find(earlier, issued.contract))
        expect plain_lines(text).join(" ") == expected_notice(was, now)
        for outcome in outcomes {
          if text.contains(outcome) { seen.increment(outcome) }
        }
      }

      previous = (issued.contract, now)
    }
  }

  // Every outcome has to be common for the comparison to mean much.
  for outcome in outcomes { expect (seen.get(outcome) else 0) > 20 }
}

// Reads the underwriters' files as one library, and checks all that doesn't depend on a home.
import ./facts { Facts }
import ./forms { Base, Endorsement, Form }
import ./homes
import ./outline { Line }
import ./provisions { Provision }

pub data File { name: Text, contents: Text }

// Each pair has the code of a form, and then that of one which it overrides.
pub type Priorities = Set<(Text, Text)>

pub type Library {
  pub readonly facts: Facts,
  pub readonly base: Form,
  pub readonly endorsements: List<Endorsement>,
  pub readonly priorities: Priorities,
  pub readonly provisions: List<Provision>,
}
  claim provisions.are_arranged(@provisions)
  claim are_as_declared(@priorities, @base, @endorsements)

// An endorsement overrides the base and the forms that it names. There is no other priority, and
// none goes both ways.
spec fn are_as_declared(priorities: Priorities, base: Form, endorsements: [Endorsement]) -> Bool {
  (every endorsement in endorsements {
    priorities.has((endorsement.form.code, base.code))
      and every other in endorsement.overrides { priorities.has((endorsement.form.code, other)) }
  })
    and every (over, under) in priorities {
      not priorities.has((under, over)) and any endorsement in endorsements {
        endorsement.form.code == over and (under == base.code or endorsement.overrides.has(under))
      }
    }
}

pub data NoBase {}

pub fn read(files: [File]) -> Library {
  var lines = List<Line>()
  for file in files { lines.append(outline.read(file.name, file.contents)) }

  declared = read_facts(lines)
  var bases = List<Base>(), endorsements = List<Endorsement>()
  for line in lines {
    match line.text.cut(' ') {
      ("fact", some(_)) => {}
      ("base", some(header)) => bases.push(forms.read_base(header, line, declared))
      ("endorsement", some(header)) => {
        endorsements.push(forms.read_endorsement(header, line, declared))
      }
      else => fail line.place.mistake("expected a 'fact', a 'base' or an 'endorsement'")
    }
  }

  base = bases.first() else fail NoBase {}
  if bases.get(1) is some(second) {
    fail second.form.place.mistake("there is already a base at {base.form.place}")
  }

  // This keeps the order of the files from affecting any policy.
  endorsements.sort_by(endorsement => endorsement.form.code)
  priorities = read_priorities(base.form, endorsements)
  arranged = provisions.arrange(base.changes + endorsements.flat_map(each => each.changes))
  Library { facts: declared, base: base.form, endorsements, priorities, provisions: arranged }
}

fn read_facts(lines: [Line]) -> Facts {
  var declared: Facts = Map()
  for line in lines {
    declaration = line.text.strip_prefix("fact ") else continue
    line.refuse_children()
    (front, some(kind)) =
      declaration.cut(':') else fail line.place.mistake("expected 'fact NAME: KIND'")
    name = outline.read_name(front.trim(), line.place)
    if name == homes.id_column or declared.has(name) {
      fail line.place.mistake("the name '{name}' is taken")
    }

    declared[name] = facts.read_kind(kind.trim(), line.place)
  }

  declared
}

fn distinct_codes(base: Form, endorsements: [Endorsement]) -> Set<Text> {
  var codes = Set.of([base.code])
  for endorsement in endorsements {
    form = endorsement.form
    if not codes.add(form.code) { fail form.place.mistake("the code {form.code} is taken") }
  }

  codes
}

fn read_priorities(base: Form, endorsements: [Endorsement]) -> Priorities {
  claim if succeeds { are_as_declared(result, base, endorsements) }

  codes = distinct_codes(base, endorsements)
  var priorities: Priorities = Set()
  for endorsement in endorsements {
    form = endorsement.form
    for other in endorsement.overrides + [base.code] {
      if other == form.code or not codes.has(other) {
        fail form.place.mistake("{form.code} overrides {other}, which isn't another form")
      }

      if priorities.has((other, form.code)) {
        fail form.place.mistake("{form.code} and {other} override each other")
      }

      priorities.add((form.code, other))
    }
  }

  priorities
}

// These tests run the real main on a simulated machine.
import server/scenarios {
  CommandResult, check_all_or_nothing, check_concurrent, read_file, run_command, write_file,
}
import ./running { document, expect_refused, has_folder, notice_for, paragraphs, run_on }

const base_text = """
  fact pool: yes or no
  base B: Base
    clause a: A
      | Up to \{limit Cash: $200} at the [home].
    term home
      | See clause \{ref a}.
  """
const pool_text = "endorsement E1: Pools\n  when pool = yes\n  strike term home\n"

// Tests of other modules import this, since only this file can name `main`.
pub fn with_tool(scene: fn()) { scenarios.run(main, autostart: false, scene) }

fn with_sample_files(scene: fn()) {
  files: [(Str, Str)] = [
    ("lib/base.txt", base_text),
    ("lib/pool", pool_text),
    ("lib/.hidden", "not wording"),
    ("dry.csv", "home,pool\nH1,no\n"),
    ("mixed.csv", "home,pool\nH1,yes\nH2,no\n"),
  ]
  scenarios.run(main, autostart: false, files: files.map(x => (x.0, x.1.bytes)), scene)
}

test "an issued home gets three documents" with scenarios {
  with_sample_files(() => {
    expect run_command("lib dry.csv out") == CommandResult { stdout: "1 issued, 0 withheld\n" }
    expect read_file("out/H1/policy.txt")?.contains(`Up to $200 at the "home".`) == true
    expect read_file("out/H1/limits.txt")?.contains("$200") == true
    expect read_file("out/H1/trail.txt")?.contains("B (base.txt:3)") == true
    expect read_file("out/H1/withheld.txt") is none
  })
}

test "a withheld home gets only its reasons, and the others go ahead" with scenarios {
  reason = "clause 'a' uses the term 'home', which has no definition in this policy"
  with_sample_files(() => {
    expect run_command("lib mixed.csv out")
      == CommandResult { exit_code: 1, stdout: "H1 is withheld: {reason}\n1 issued, 1 withheld\n" }
    expect read_file("out/H1/withheld.txt") == "The policy for home H1 is withheld.\n\n- {reason}\n"
    for name in ["policy", "limits", "trail"] {
      expect read_file("out/H1/{name}.txt") is none and read_file("out/H2/{name}.txt") is not none
    }
  })
}

test "neither an earlier run nor an input is written over" with scenarios {
  with_sample_files(() => {
    expect run_command("lib dry.csv out").exit_code == 0
    for out in ["out", "lib", "dry.csv"] {
      expect run_command("lib mixed.csv {out}") == CommandResult {
        exit_code: 3,
        stderr: "policies: {out} already exists: name a new or empty folder\n",
      }
    }

    expect read_file("out/H1/policy.txt") is not none and read_file("out/H1/withheld.txt") is none
  })
}

test "a mistake in an input stops the run before anything is written" with scenarios {
  with_sample_files(() => {
    expect run_command("lib none.csv out")
      == CommandResult { exit_code: 2, stderr: "policies: none.csv: no such file or folder\n" }

    write_file("twice.csv", "home,pool\nH1,no\nH1,no\n")
    expect run_command("lib twice.csv out") == CommandResult {
      exit_code: 2,
      stderr: "policies: twice.csv:3: the home 'H1' is already on line 2\n",
    }

    write_file("lib/pool", pool_text.replace("home", "house"))
    expect run_command("lib dry.csv out") == CommandResult {
      exit_code: 2,
      stderr: "policies: pool:3: the library has no term 'house'\n",
    }

    write_file("lib/base.txt", "fact pool: yes or no")
    expect run_command("lib dry.csv out")
      == CommandResult { exit_code: 2, stderr: "policies: lib: the library has no base wording\n" }
    expect read_file("out/H1/policy.txt") is none
  })
}

const older_roof = """
  fact roof_age: whole number
  base B-1: Home Policy
    clause roof: Roofs
      | We pay for a new roof.
  endorsement E-1: Older Roof
    when roof_age >= 20
    replace clause roof: Older roofs
      | We pay only what the roof was worth.
  """

test "a roof age of -1 isn't taken for a new roof" with scenarios {
  with_tool(() => {
    expect run_on(older_roof, ["home,roof_age", "new,0", "unknown,-1", "old,20"]) == CommandResult {
      exit_code: 1,
      stdout: "unknown is withheld: roof_age isn't a whole number\n2 issued, 1 withheld\n",
    }

    expect has_folder("out")
    expect read_file("out/new/policy.txt")?.contains("1  ROOFS") == true
    expect read_file("out/old/policy.txt")?.contains("1  OLDER ROOFS") == true
  })
}

test "a negative number in a condition is a mistake in the library" with scenarios {
  with_tool(() => {
    ran = run_on(older_roof.replace("20", "-1"), ["home,roof_age", "new,0"])
    expect_refused(ran, "a.txt:6: '-1' isn't a whole number")
  })
}

test "a title that ends in (in part) is a mistake in the library" with scenarios {
  with_tool(() => {
    expect_refused(
      run_on(older_roof.replace("Older Roof", "Older Roof (In Part)"), ["home,roof_age", "new,0"]),
      "a.txt:5: an endorsement's title can't end in '(in part)', "
        + "which marks one that is partly overridden",
    )
  })
}

test "an id that is too long for a folder is blamed, and not the output" with scenarios {
  with_tool(() => {
    ran = run_on(older_roof, ["home,roof_age", "{"a".repeat(255)},3", "{"b".repeat(256)},3"])
    expect_refused(ran, "homes.csv:3: a home's id can't have more than 255 characters")
  })
}

test "an id either names its home's folder, or is refused with its line" with scenarios {
  (part, is_allowed) = each(("a", true), ("7-_Z", true), ("é", false), (".", false), ("a/", false))
  size = each(1, 2, 200, 254, 255, 256, 257, 4_097)
  id = part.repeat(size).first_bytes(max(size, part.size))
  with_tool(() => {
    ran = run_on(older_roof, ["home,roof_age", "{id},3"])
    if is_allowed and size <= 255 {
      expect ran.exit_code == 0 and read_file("out/{id}/policy.txt") is not none
    } else {
      expect ran.exit_code == 2 and ran.stderr.starts_with("policies: homes.csv:2: ")
    }
  })
}

test "whatever fails, the output is whole or isn't there" with scenarios {
  with_sample_files(() => check_all_or_nothing("lib dry.csv out"))
}

test "whatever fails, the output is whole or isn't there when a home is withheld" with scenarios {
  with_sample_files(() => check_all_or_nothing("lib mixed.csv out"))
}

test "two runs into one folder never mix their policies" with scenarios {
  with_sample_files(() => check_concurrent("lib dry.csv out", "lib mixed.csv out", busy: ["busy"]))
}

test "an endorsement whose lines end in CR isn't passed over as a comment" with scenarios {
  with_sample_files(() => {
    write_file("lib/pool", "# For homes with a pool\n{pool_text}".replace("\n", "\r"))
    expect run_command("lib mixed.csv out") == CommandResult {
      exit_code: 2,
      stderr: "policies: pool:1: end each line with LF or CR LF, and no other kind of line break\n",
    }
  })
}

test "without the old inputs there is no notice" with scenarios {
  with_sample_files(() => {
    expect run_command("lib dry.csv out").exit_code == 0
    expect read_file("out/H1/changes.txt") is none
  })
}

test "asking for notices alters no policy, nor whether it's issued" with scenarios {
  old_inputs =
    each("--old-homes old.csv", "--old-library old", "--old-library old --old-homes old.csv")
  with_sample_files(() => {
    write_file("old/base.txt", base_text.replace("$200", "$100").replace("B: Base", "A: Old"))
    write_file("old.csv", "home,pool\nh2,no\nh1,no\nh3,maybe\n")
    write_file("homes.csv", "home,pool\nH1,yes\nH2,no\nH3,no\nH4,no\n")
    expect run_command("lib homes.csv plain").exit_code == 1
    ran = run_command("lib homes.csv out {old_inputs}")
    expect ran.exit_code == 1 and ran.stdout.ends_with("\n3 issued, 1 withheld\n")
    for home in ["H1", "H2", "H3", "H4"] {
      for name in ["policy", "limits", "trail", "withheld"] {
        expect read_file("out/{home}/{name}.txt") == read_file("plain/{home}/{name}.txt")
      }
    }

    expect read_file("out/H1/changes.txt") is none and read_file("out/H2/changes.txt") is not none
  })
}

test "a home that the old inputs withhold doesn't affect the exit code" with scenarios {
  with_sample_files(() => {
    expect run_command("--old-homes mixed.csv lib dry.csv out")
      == CommandResult { stdout: "H1 has no old policy\nH2 is not renewed\n1 issued, 0 withheld\n" }
  })
}

test "a mistake in the old inputs stops the run, and is said to be in them" with scenarios {
  (old_inputs, message) = each(
    ("--old-homes none.csv", "none.csv: no such file or folder"),
    ("--old-homes twice.csv", "twice.csv:3: the home 'h1' is already on line 2"),
    ("--old-library none", "none: no such file or folder"),
    ("--old-library bare", "bare: the library has no base wording"),
    ("--old-library roofs", "dry.csv:1: there is no column 'roof_age'"),
  )
  with_sample_files(() => {
    write_file("twice.csv", "home,pool\nH1,no\nh1,no\n")
    write_file("bare/facts", "fact pool: yes or no")
    write_file("roofs/base.txt", older_roof)
    expect_refused(run_command("lib dry.csv out {old_inputs}"), "old inputs: {message}")

    // The current inputs are read first.
    expect run_command("lib gone.csv out {old_inputs}")
      == CommandResult { exit_code: 2, stderr: "policies: gone.csv: no such file or folder\n" }
  })
}

test "whatever fails, the output is whole or isn't there when it has a notice" with scenarios {
  with_sample_files(
    () => check_all_or_nothing("lib dry.csv out --old-library lib --old-homes dry.csv")
  )
}

const renewal_base = """
  fact cost: money
  fact deductible: money
  fact sump_pump: yes or no
  base B-1: Home Policy
    clause cover: What we cover
      | You pay the first \{amount deductible} of each loss.
      clause house: Your house
        | We cover the [dwelling] up to \{limit Dwelling: cost}, unless clause \{ref flood}
        | excludes the loss.
      clause sheds: Sheds
        | We cover sheds on the [premises] up to \{limit Sheds: 10% of cost}.
    clause exclusions: What we do not cover
      clause backup: Water backup
        | Water that backs up through a drain.
      clause flood: Flood
        | The overflow of a river.
      clause wear: Wear
        | Wear, rust or rot.
    term dwelling
      | The house on the [premises].
    term premises
      | The land that you own.

  endorsement E-1: Water Backup
    when sump_pump = yes
    strike clause backup
    add clause backup-cover after house: Water backup
      | We pay up to \{limit Water backup: $10,000} for water from a [sump].
    add term sump
      | A pit that collects water.

  """
const renewal_columns = "home,cost,deductible,sump_pump"
const one_home: [Str] = [renewal_columns, "h1,200000,500,no"]

fn h1_differs(counts: Str) -> CommandResult {
  CommandResult { stdout: "h1 differs: {counts}\n1 issued, 0 withheld\n" }
}

test "a home's new details change its limits, its wording or its endorsements" with scenarios {
  was: [Str] = [
    renewal_columns,
    "same,200000,500,no",
    "dearer,200000,500,no",
    "excess,200000,500,no",
    "pump,200000,500,no",
  ]
  now: [Str] = [
    renewal_columns,
    "same,200000,500,no",
    "dearer,208000.50,500,no",
    "excess,200000,1000,no",
    "pump,200000,500,yes",
  ]
  with_tool(() => {
    expect run_on(renewal_base, now, old_homes: was) == CommandResult {
      stdout: "same is unchanged\n"
        + "dearer differs: limits 2, removed 0, changed 0, added 0, renumbered 0\n"
        + "excess differs: limits 0, removed 0, changed 1, added 0, renumbered 0\n"
        + "pump differs: limits 1, removed 1, changed 0, added 2, renumbered 3\n"
        + "4 issued, 0 withheld\n",
    }

    expect notice_for("same") == "Nothing has changed."
    expect notice_for("dearer") == """
      Limits
      Limit Old amount New amount
      Dwelling $200,000 $208,000.50 raised
      Sheds $20,000 $20,800.05 raised
      """
    expect notice_for("excess") == """
      Changed
      old 1, new 1
      Was (old numbers): What we cover
      You pay the first $500 of each loss.
      Now (new numbers): What we cover
      You pay the first $1,000 of each loss.
      """
    expect notice_for("pump") == """
      Limits
      Limit Old amount New amount
      Water backup none $10,000 new
      Removed
      The numbers here are those of your old policy.
      old 2.1 Water backup
      Water that backs up through a drain.
      Added
      The numbers here are those of your new policy.
      new 1.2 Water backup
      We pay up to $10,000 for water from a "sump".
      new 3.3 "sump"
      A pit that collects water.
      Renumbered
      old 1.2 new 1.3 Sheds
      old 2.2 new 2.1 Flood
      old 2.3 new 2.2 Wear
      """
  })
}

test "of many edits to a library, only the one that's printed is a change" with scenarios {
  now = renewal_base
      .replace("limit Sheds", "limit SHEDS")
      .replace("| Water that backs", "| Water that\n      | backs")
      .replace("you own", "you own and live on")
      .replace("that collects water", "with a pump")
    + "endorsement E-2: Wear\n  always\n  replace clause wear: Wear\n    | Wear, rust or rot."
  with_tool(() => {
    expect run_on(now, one_home, old_library: renewal_base)
      == h1_differs("limits 0, removed 0, changed 1, added 0, renumbered 0")
    expect notice_for("h1") == """
      Changed
      old 3.2, new 3.2
      In your new policy, it is used by clauses 1.1, 1.2.
      Was (old numbers): "premises"
      The land that you own.
      Now (new numbers): "premises"
      The land that you own and live on.
      """
  })
}

test "a reference that keeps its number can still be seen to have changed" with scenarios {
  now = renewal_base.replace("ref flood", "ref wear")
    + "endorsement E-2: Flood\n  always\n  strike clause flood"
  with_tool(() => {
    expect run_on(now, one_home, old_library: renewal_base)
      == h1_differs("limits 0, removed 1, changed 1, added 0, renumbered 1")
    expect notice_for("h1") == """
      Removed
      The numbers here are those of your old policy.
      old 2.2 Flood
      The overflow of a river.
      Changed
      old 1.1, new 1.1
      Was (old numbers): Your house
      We cover the "dwelling" up to $200,000, unless clause 2.2 (Flood)
      excludes the loss.
      Now (new numbers): Your house
      We cover the "dwelling" up to $200,000, unless clause 2.2 (Wear)
      excludes the loss.
      Renumbered
      old 2.3 new 2.2 Wear
      """
  })
}

test "a renamed clause is removed and added, and a moved one is changed" with scenarios {
  wear = "    clause wear: Wear\n      | Wear, rust or rot.\n"
  now = renewal_base
    .replace("clause sheds", "clause outbuildings")
    .replace(wear, "")
    .replace("  clause exclusions", "{wear}  clause exclusions")
  with_tool(() => {
    expect run_on(now, one_home, old_library: renewal_base)
      == h1_differs("limits 0, removed 1, changed 1, added 1, renumbered 0")
    expect notice_for("h1") == """
      Removed
      The numbers here are those of your old policy.
      old 1.2 Sheds
      We cover sheds on the "premises" up to $20,000.
      Changed
      old 2.3, new 1.3
      It was inside old 2 (What we do not cover).
      It is now inside new 1 (What we cover).
      Was (old numbers): Wear
      Wear, rust or rot.
      Now (new numbers): Wear
      Wear, rust or rot.
      Added
      The numbers here are those of your new policy.
      new 1.2 Sheds
      We cover sheds on the "premises" up to $20,000.
      """
  })
}

test "only a home with both policies gets a notice" with scenarios {
  was: [Str] = [
    renewal_columns,
    "sold,100000,500,no",
    "h-2,200000,500,no",
    "H-3,200000,500,no",
    "H-4,lots,500,no",
    "burnt,100000,500,no",
  ]
  now: [Str] = [
    renewal_columns,
    "H-4,200000,500,no",
    "H-3,200000,500,maybe",
    "H-2,200000,500,no",
    "H-1,200000,500,no",
  ]
  with_tool(() => {
    expect run_on(renewal_base, now, old_homes: was) == CommandResult {
      exit_code: 1,
      stdout: """
        H-4 has no old policy
        H-3 is withheld: sump_pump isn't one of yes, no
        H-2 is unchanged
        H-1 is new
        sold is not renewed
        burnt is not renewed
        3 issued, 1 withheld

        """,
    }

    expect notice_for("H-2") == "Nothing has changed."
    for home in ["H-1", "H-3", "H-4"] { expect read_file("out/{home}/changes.txt") is none }
    expect read_file("out/H-3/withheld.txt") is not none and read_file("out/H-3/policy.txt") is none
    for id in ["sold", "burnt", "h-2"] { expect not has_folder("out/{id}") }
  })
}

test "the library and the table can both be new, with a fact that the old ones lack"
    with scenarios {
  all_risks = """
    fact all_risks: yes or no
    endorsement E-2: All Risks
      when all_risks = yes
      replace clause house: Your house
        | We cover the [dwelling] up to \{limit Dwelling: cost}.
      strike clause sheds
      strike clause flood
      strike clause wear
    """
  was: [Str] = [renewal_columns, "h1,200000,500,yes", "h2,200000,500,"]
  now: [Str] = ["{renewal_columns},all_risks", "h1,190000,500,yes,yes", "h2,200000,500,no,no"]
  with_tool(() => {
    expect run_on(renewal_base + all_risks, now, old_library: renewal_base, old_homes: was)
      == CommandResult {
        stdout: "h1 differs: limits 2, removed 4, changed 1, added 0, renumbered 3\n"
          + "h2 has no old policy\n2 issued, 0 withheld\n",
      }

    expect read_file("out/h2/changes.txt") is none
    expect notice_for("h1") == """
      Limits
      Limit Old amount New amount
      Dwelling $200,000 $190,000 lowered
      Sheds $20,000 none gone
      Removed
      The numbers here are those of your old policy.
      old 1.3 Sheds
      We cover sheds on the "premises" up to $20,000.
      old 2 What we do not cover
      old 2.1 Flood
      The overflow of a river.
      old 2.2 Wear
      Wear, rust or rot.
      Changed
      old 1.1, new 1.1
      Was (old numbers): Your house
      We cover the "dwelling" up to $200,000, unless clause 2.1 (Flood)
      excludes the loss.
      Now (new numbers): Your house
      We cover the "dwelling" up to $190,000.
      Renumbered
      old 3.1 new 2.1 "dwelling"
      old 3.2 new 2.2 "premises"
      old 3.3 new 2.3 "sump"
      """
  })
}

test "a new paragraph is a change, and so are two limits that trade places" with scenarios {
  was = """
    base B-1: Home Policy
      clause valuables: Valuables
        | We pay \{limit Cash: $200} for cash and \{limit Jewelry: $1,500} for jewelry.
      clause care: Care
        | Lock the doors. Drain the pipes.
      clause claims: Claims
        | Tell us of a loss under clause \{ref valuables}.
    """
  now = """
    base B-1: Home Policy
      clause claims: Claims
        | Tell us of a loss under clause \{ref valuables}.
      clause care: Care
        | Lock the doors.
        |
        | Drain the pipes.
      clause valuables: Valuables
        | We pay \{limit Jewelry: $1,500} for cash and \{limit Cash: $200} for jewelry.
    """
  with_tool(() => {
    expect run_on(now, one_home, old_library: was)
      == h1_differs("limits 0, removed 0, changed 2, added 0, renumbered 1")
    expect notice_for("h1") == """
      Changed
      old 2, new 2
      Was (old numbers): Care
      Lock the doors. Drain the pipes.
      Now (new numbers): Care
      Lock the doors.
      Drain the pipes.
      old 1, new 3
      Was (old numbers): Valuables
      We pay $200 for cash and $1,500 for jewelry.
      Now (new numbers): Valuables
      We pay $1,500 for cash and $200 for jewelry.
      Renumbered
      old 3 new 1 Claims
      """
  })
}

test "an unmarked sum in the old library stops the run" with scenarios {
  was = renewal_base.replace("or rot.", "or rot, over $500.")
  with_tool(() => {
    expect_refused(
      run_on(renewal_base, one_home, old_library: was),
      `old inputs: a.txt:18: write a sum of money as {limit LABEL: $500} or {amount $500}`,
    )
  })
}

const pointer_base = """
  fact pump: yes or no
  fact river: yes or no
  fact worn: yes or no

  base B-1: Home Policy
    clause cover: What we cover
      clause house: Your house
        | We cover your house up to \{limit House: $200,000}.
    clause exclusions: What we do not cover
      clause flood: Flood
        | The overflow of a river.
      clause wear: Wear
        | Wear, rust or rot.

  endorsement E-1: Water Backup
    when pump = yes
    add clause backup after house: Water backup
      | We pay up to \{limit Water backup: $10,000} for water from a drain.
      ? Clause \{ref flood} still applies.
      | Keep the pump working.

  endorsement E-2: Flood Cover
    when river = yes
    strike clause flood

  endorsement E-3: Wear Cover
    when worn = yes
    strike clause wear

  """
const pointer_columns = "home,pump,river,worn"
const flood_pointer = `? Clause {ref flood} still applies.`
const no_flood = "clause 'backup' refers to clause 'flood', which isn't in this policy"

fn backup_wording(ending: Str) -> List<Text> {
  ["We pay up to $10,000 for water from a drain. {ending}"]
}

test "a pointer to a struck clause drops out, and the trail says so" with scenarios {
  with_tool(() => {
    expect run_on(pointer_base, [pointer_columns, "pump,yes,no,no", "both,yes,yes,no"])
      == CommandResult { stdout: "2 issued, 0 withheld\n" }
    expect paragraphs("pump", "1.2")
      == backup_wording("Clause 2.1 still applies. Keep the pump working.")
    expect paragraphs("both", "1.2") == backup_wording("Keep the pump working.")
    expect not document("pump/trail").contains("a.txt:19")
    expect document("both/trail").cut_text("Struck out\n").1 == """
        a line of clause 'backup'  E-1 (a.txt:19), which refers to no clause in this policy
        clause 'flood'             E-2 (a.txt:24)
                                     overrides the wording in B-1 (a.txt:10)

      """
    expect document("both/policy").contains(":\n  E-1  Water Backup\n  E-2  Flood Cover\n\n")
  })
}

test "a pointer to several clauses needs all of them or none" with scenarios {
  contents = pointer_base.replace(
    flood_pointer,
    "? Clauses \{ref flood} and \{ref wear} still apply.\n"
      + "    ? Read clause \{ref exclusions} with care.",
  )
  with_tool(() => {
    expect run_on(contents, [
      pointer_columns,
      "neither,yes,no,no",
      "one,yes,yes,no",
      "both,yes,yes,yes",
    ])
      == CommandResult {
        exit_code: 1,
        stdout: "one is withheld: {no_flood}\n2 issued, 1 withheld\n",
      }

    expect paragraphs("neither", "1.2") == backup_wording(
      "Clauses 2.1 and 2.2 still apply. Read clause 2 with care. Keep the pump working."
    )
    expect paragraphs("both", "1.2") == backup_wording("Keep the pump working.")
  })
}

test "each pointer is decided by itself, even one to a clause that's never added" with scenarios {
  contents = pointer_base
    .replace(flood_pointer, "{flood_pointer}\n    ? Clause \{ref wear} applies to the pump.")
    .replace("$200,000}.", "$200,000}.\n      ? See also clause \{ref backup}.")
  with_tool(() => {
    expect run_on(contents, [pointer_columns, "h1,yes,yes,no", "h2,no,no,no"])
      == CommandResult { stdout: "2 issued, 0 withheld\n" }
    expect paragraphs("h1", "1.2")
      == backup_wording("Clause 2.1 applies to the pump. Keep the pump working.")
    expect paragraphs("h1", "1.1") == ["We cover your house up to $200,000. See also clause 1.2."]
    expect paragraphs("h2", "1.1") == ["We cover your house up to $200,000."]
  })
}

test "a new pointer only changes the policies that print it" with scenarios {
  now = pointer_base
    .replace("your house up", "your [house] up")
    .replace(
      "$200,000}.\n",
      "$200,000}.\n      |\n      ? Clause \{ref flood} limits this cover.\n      |\n"
        + "      | Tell us of a loss at once.\n",
    )
    .replace(
      "or rot.\n",
      "or rot.\n  term house\n    | The building that you live in.\n"
        + "    ? Clause \{ref flood} applies to its cellar too.\n",
    )
  firm = now.replace(flood_pointer, flood_pointer.replace("?", "|"))
  was = firm.lines()
    .filter(line => not line.contains("?"))
    .join("\n")
    .replace("|\n      |\n", "|\n")
  rows: [Str] = [pointer_columns, "river,no,yes,no", "dry,no,no,no"]
  with_tool(() => {
    expect run_on(now, rows, old_library: was) == CommandResult {
      stdout: "river is unchanged\n"
        + "dry differs: limits 0, removed 0, changed 2, added 0, renumbered 0\n"
        + "2 issued, 0 withheld\n",
    }

    expect paragraphs("river", "1.1").size == 2 and paragraphs("dry", "1.1").size == 3
    expect run_command("old homes.csv before").exit_code == 0
    expect read_file("before/river/policy.txt") == document("river/policy")
    expect notice_for("dry").lines().filter(line => line.starts_with("old "))
      == ["old 1.1, new 1.1", "old 3.1, new 3.1"]
  })
}

test "a notice compares the wording that's left" with scenarios {
  rows: [Str] = [pointer_columns, "h1,yes,no,no", "h2,yes,yes,no", "h3,yes,yes,no"]
  old_homes: [Str] = [pointer_columns, "h1,yes,no,no", "h2,yes,no,no", "h3,yes,yes,no"]
  with_tool(() => {
    expect run_on(pointer_base, rows, pointer_base.replace("?", "|"), old_homes) == CommandResult {
      stdout: "h1 is unchanged\n"
        + "h2 differs: limits 0, removed 1, changed 1, added 0, renumbered 1\n"
        + "h3 has no old policy\n3 issued, 0 withheld\n",
    }

    expect notice_for("h2") == """
      Removed
      The numbers here are those of your old policy.
      old 2.1 Flood
      The overflow of a river.
      Changed
      old 1.2, new 1.2
      Was (old numbers): Water backup
      We pay up to $10,000 for water from a drain. Clause 2.1 (Flood) still
      applies. Keep the pump working.
      Now (new numbers): Water backup
      We pay up to $10,000 for water from a drain. Keep the pump working.
      Renumbered
      old 2.2 new 2.1 Wear
      """
  })
}

test "a | line still withholds a policy, although the pointer beside it drops out" with scenarios {
  contents = pointer_base.replace(
    "Keep the pump working.",
    `We do not pay for a loss that clause {ref flood} excludes.`,
  )
  with_tool(() => {
    expect run_on(contents, [pointer_columns, "h1,yes,yes,no"]) == CommandResult {
      exit_code: 1,
      stdout: "h1 is withheld: {no_flood}\n0 issued, 1 withheld\n",
    }

    expect document("h1/withheld").contains(no_flood)
    for name in ["policy", "limits", "trail"] { expect read_file("out/h1/{name}.txt") is none }
  })
}

test "a malformed pointer stops the run, even if no home would get it" with scenarios {
  (line, message) = each(
    ("? The flood exclusion still applies.", `a line that begins with ? needs a {ref NAME}`),
    (
      "? Clause \{ref flood} still applies, and so does clause \{ref\n    | wear}.",
      `a { isn't closed`,
    ),
  )
  with_tool(() => {
    ran = run_on(pointer_base.replace(flood_pointer, line), [pointer_columns, "h1,no,no,no"])
    expect_refused(ran, "a.txt:19: {message}")
  })
}

const sheds_base = """
  fact river: yes or no
  fact worn: yes or no

  base B-1: Home Policy
    clause cover: What we cover
      clause house: Your house
        | We cover your [dwelling] up to \{limit House: $200,000}.
      clause sheds: Sheds
        | We cover sheds up to \{limit Sheds: $20,000}.
    clause exclusions: What we do not cover
      clause flood: Flood
        | The overflow of a river.
      clause wear: Wear
        | Wear, rust or rot.
    term dwelling
      | The house that you live in.

  endorsement E-1: Flood Cover
    when river = yes
    strike clause flood


  """
const dry_and_river: [Str] = ["home,river,worn", "dry,no,no", "river,yes,no"]

// The clause's wording begins on line 25.
fn with_mold(lines: [Str]) -> Text {
  "{sheds_base}endorsement E-2: Mold\n  always\n  add clause mold after sheds: Mold\n"
    + lines.map(line => "    {line}\n").join("")
}

test "a ? line that is half a sentence stops the run" with scenarios {
  with_tool(() => {
    expect_refused(
      run_on(
        with_mold(["| We pay for mold only where", `? clause {ref flood} allows it.`]),
        dry_and_river,
      ),
      "a.txt:26: a ? line may be left out, so the line before it has to end a sentence",
    )
    expect_refused(
      run_on(
        with_mold(["| We pay for mold.", `? Clauses {ref flood} and`, `? {ref wear} still apply.`]),
        dry_and_river,
      ),
      "a.txt:26: a ? line may be left out, so it has to end a sentence or its paragraph",
    )
  })
}

test "a ? line may be a whole sentence, or a paragraph of its own" with scenarios {
  contents = with_mold([
    "| We pay for mold. (That includes",
    "| mildew.)",
    `? Clause {ref flood} calls it 'overflow.'`,
    "| Read these too:",
    "|",
    `? clause {ref flood};`,
    "|",
    "| your summary.",
  ])
  with_tool(() => {
    expect run_on(contents, dry_and_river) == CommandResult { stdout: "2 issued, 0 withheld\n" }
    expect paragraphs("river", "1.3")
      == ["We pay for mold. (That includes mildew.) Read these too:", "your summary."]
    expect paragraphs("dry", "1.3").size == 3
  })
}

test "a clause's replacement that has only ? lines stops the run" with scenarios {
  contents = sheds_base + """
    endorsement E-2: Wider Sheds
      when worn = yes
      replace clause sheds: Sheds
        ? We pay up to \{limit Sheds: $40,000}, unless clause \{ref flood} applies.
        |
        ? Clause \{ref wear} applies too.
    """
  unseen = each("", "\n    | \u{200b}", "\n    |\n    | \u{ad} \{cite \u{2060}}")
  with_tool(
    () => expect_refused(
      run_on(contents + unseen, dry_and_river),
      "a.txt:24: a clause's replacement needs a | line, since its ? lines may all be left out",
    )
  )
}

test "a replacement outlasts its ? lines, though an added clause may not" with scenarios {
  contents = sheds_base + """
    endorsement E-2: Wider Sheds
      always
      replace clause sheds: Sheds
        | We pay up to \{limit Sheds: $40,000}.
        ? Clause \{ref flood} still applies.
      add clause note after sheds: Rivers
        ? See clause \{ref flood}.
    """
  with_tool(() => {
    expect run_on(contents, dry_and_river) == CommandResult { stdout: "2 issued, 0 withheld\n" }
    for home in ["dry", "river"] {
      expect document("{home}/limits").contains("Sheds   $40,000")
      expect document("{home}/policy").contains("1.3  Rivers") == (home == "dry")
    }
  })
}

test "a soft hyphen doesn't let a term be added twice" with scenarios {
  contents = with_mold(["| We pay for mold in the [dwel\u{ad}ling]."])
    + "  add term dwel\u{ad}ling\n    | The house and its sheds.\n"
  with_tool(
    () => expect_refused(
      run_on(contents, dry_and_river),
      "a.txt:26: term 'dwelling' is already at a.txt:15",
    )
  )
}

test "terms are used, replaced and ordered by what can be seen of them" with scenarios {
  contents = with_mold(["| We pay for mold in the [dwel\u{ad}ling] or its [attic]."]) + """
      add term \u{200b}attic
        | The space under the roof.

    endorsement E-3: Sheds Too
      when river = yes
      replace term dwelling
        | The house and its sheds.

    endorsement E-4: Walls Only
      when worn = yes
      replace term dwel\u{ad}ling
        | The walls of the house.
    """
  with_tool(() => {
    expect run_on(contents, ["home,river,worn", "dry,no,no", "worn,no,yes", "both,yes,yes"])
      == CommandResult {
        exit_code: 1,
        stdout: "both is withheld: E-3 and E-4 both change term 'dwelling', "
          + "and neither overrides the other\n2 issued, 1 withheld\n",
      }

    for (home, typed) in [("dry", "dwelling"), ("worn", "dwel\u{ad}ling")] {
      expect document("{home}/policy").lines().filter(line => line.starts_with("3.")).join(", ")
        == "3.1  \"\u{200b}attic\", 3.2  \"{typed}\""
    }

    expect paragraphs("worn", "3.2") == ["The walls of the house."]
    expect paragraphs("dry", "1.3")
      == ["We pay for mold in the \"dwel\u{ad}ling\" or its \"attic\"."]
  })
}

test "a sum is found across a line that's left out, and across two details" with scenarios {
  contents = with_mold([
    "| We pay up to 500 U.S.",
    `? (See clause {ref flood}.)`,
    "| dollars for mold.",
  ]) + """
      add clause size after mold: Size
        | Your house measures \{fact size} \{fact unit}.
    fact size: text
    fact unit: text
    """
  rows: [Str] = [
    "home,river,worn,size,unit",
    "dry,no,no,900,square feet",
    "river,yes,no,900,square feet",
    "sum,no,no,900,dollars",
  ]
  with_tool(() => {
    expect run_on(contents, rows) == CommandResult {
      exit_code: 1,
      stdout: "river is withheld: leaving out a ? line would put a mistake in clause 'mold': "
        + "write a sum of money as \{limit LABEL: $500} or \{amount $500}\n"
        + "sum is withheld: unit has a sum of money, "
        + "which clause 'size' would state without marking it\n1 issued, 2 withheld\n",
    }

    for home in ["dry", "river", "sum"] {
      expect (read_file("out/{home}/policy.txt") is not none) == (home == "dry")
    }
  })
}

// Runs the command on libraries that have ? lines.
import server/scenarios { CommandResult, read_file, run_command }
import ../main { with_tool }
import ./running { document, expect_refused, home_base, notice_for, paragraphs, run_on }

const pointer_base = """
  fact pump: yes or no
  fact river: yes or no
  fact worn: yes or no

  base B-1: Home Policy
    clause cover: What we cover
      clause house: Your house
        | We cover your house up to \{limit House: $200,000}.
    clause exclusions: What we do not cover
      clause flood: Flood
        | The overflow of a river.
      clause wear: Wear
        | Wear, rust or rot.

  endorsement E-1: Water Backup
    when pump = yes
    add clause backup after house: Water backup
      | We pay up to \{limit Water backup: $10,000} for water from a drain.
      ? Clause \{ref flood} still applies.
      | Keep the pump working.

  endorsement E-2: Flood Cover
    when river = yes
    strike clause flood

  endorsement E-3: Wear Cover
    when worn = yes
    strike clause wear

  """
const columns = "home,pump,river,worn"
const flood_pointer = `? Clause {ref flood} still applies.`
const no_flood = "clause 'backup' refers to clause 'flood', which isn't in this policy"

fn backup_wording(ending: Str) -> List<Text> {
  ["We pay up to $10,000 for water from a drain. {ending}"]
}

test "a pointer to a struck clause drops out, and the trail says so" with scenarios {
  with_tool(() => {
    expect run_on(pointer_base, [columns, "pump,yes,no,no", "both,yes,yes,no"])
      == CommandResult { stdout: "2 issued, 0 withheld\n" }
    expect paragraphs("pump", "1.2")
      == backup_wording("Clause 2.1 still applies. Keep the pump working.")
    expect paragraphs("both", "1.2") == backup_wording("Keep the pump working.")
    expect not document("pump/trail").contains("a.txt:19")
    expect document("both/trail").cut_text("Struck out\n").1 == """
        a line of clause 'backup'  E-1 (a.txt:19), which refers to no clause in this policy
        clause 'flood'             E-2 (a.txt:24)
                                     overrides the wording in B-1 (a.txt:10)

      """
    expect document("both/policy").contains(":\n  E-1  Water Backup\n  E-2  Flood Cover\n\n")
  })
}

test "a pointer to several clauses needs all of them or none" with scenarios {
  contents = pointer_base.replace(
    flood_pointer,
    "? Clauses \{ref flood} and \{ref wear} still apply.\n"
      + "    ? Read clause \{ref exclusions} with care.",
  )
  with_tool(() => {
    expect run_on(contents, [columns, "neither,yes,no,no", "one,yes,yes,no", "both,yes,yes,yes"])
      == CommandResult {
        exit_code: 1,
        stdout: "one is withheld: {no_flood}\n2 issued, 1 withheld\n",
      }

    expect paragraphs("neither", "1.2") == backup_wording(
      "Clauses 2.1 and 2.2 still apply. Read clause 2 with care. Keep the pump working."
    )
    expect paragraphs("both", "1.2") == backup_wording("Keep the pump working.")
  })
}

test "each pointer is decided by itself, even one to a clause that's never added" with scenarios {
  contents = pointer_base
    .replace(flood_pointer, "{flood_pointer}\n    ? Clause \{ref wear} applies to the pump.")
    .replace("$200,000}.", "$200,000}.\n      ? See also clause \{ref backup}.")
  with_tool(() => {
    expect run_on(contents, [columns, "h1,yes,yes,no", "h2,no,no,no"])
      == CommandResult { stdout: "2 issued, 0 withheld\n" }
    expect paragraphs("h1", "1.2")
      == backup_wording("Clause 2.1 applies to the pump. Keep the pump working.")
    expect paragraphs("h1", "1.1") == ["We cover your house up to $200,000. See also clause 1.2."]
    expect paragraphs("h2", "1.1") == ["We cover your house up to $200,000."]
  })
}

test "a new pointer only changes the policies that print it" with scenarios {
  now = pointer_base
    .replace("your house up", "your [house] up")
    .replace(
      "$200,000}.\n",
      "$200,000}.\n      |\n      ? Clause \{ref flood} limits this cover.\n      |\n"
        + "      | Tell us of a loss at once.\n",
    )
    .replace(
      "or rot.\n",
      "or rot.\n  term house\n    | The building that you live in.\n"
        + "    ? Clause \{ref flood} applies to its cellar too.\n",
    )
  firm = now.replace(flood_pointer, flood_pointer.replace("?", "|"))
  was = firm.lines()
    .filter(line => not line.contains("?"))
    .join("\n")
    .replace("|\n      |\n", "|\n")
  rows: [Str] = [columns, "river,no,yes,no", "dry,no,no,no"]
  with_tool(() => {
    expect run_on(now, rows, old_library: was) == CommandResult {
      stdout: "river is unchanged\n"
        + "dry differs: limits 0, removed 0, changed 2, added 0, renumbered 0\n"
        + "2 issued, 0 withheld\n",
    }

    expect paragraphs("river", "1.1").size == 2 and paragraphs("dry", "1.1").size == 3
    expect run_command("old homes.csv before").exit_code == 0
    expect read_file("before/river/policy.txt") == document("river/policy")
    expect notice_for("dry").lines().filter(line => line.starts_with("old "))
      == ["old 1.1, new 1.1", "old 3.1, new 3.1"]
  })
}

test "a notice compares the wording that's left" with scenarios {
  rows: [Str] = [columns, "h1,yes,no,no", "h2,yes,yes,no", "h3,yes,yes,no"]
  old_homes: [Str] = [columns, "h1,yes,no,no", "h2,yes,no,no", "h3,yes,yes,no"]
  with_tool(() => {
    expect run_on(pointer_base, rows, pointer_base.replace("?", "|"), old_homes) == CommandResult {
      stdout: "h1 is unchanged\n"
        + "h2 differs: limits 0, removed 1, changed 1, added 0, renumbered 1\n"
        + "h3 has no old policy\n3 issued, 0 withheld\n",
    }

    expect notice_for("h2") == """
      Removed
      The numbers here are those of your old policy.
      old 2.1 Flood
      The overflow of a river.
      Changed
      old 1.2, new 1.2
      Was (old numbers): Water backup
      We pay up to $10,000 for water from a drain. Clause 2.1 (Flood) still
      applies. Keep the pump working.
      Now (new numbers): Water backup
      We pay up to $10,000 for water from a drain. Keep the pump working.
      Renumbered
      old 2.2 new 2.1 Wear
      """
  })
}

test "a | line still withholds a policy, although the pointer beside it drops out" with scenarios {
  contents = pointer_base.replace(
    "Keep the pump working.",
    `We do not pay for a loss that clause {ref flood} excludes.`,
  )
  with_tool(() => {
    expect run_on(contents, [columns, "h1,yes,yes,no"]) == CommandResult {
      exit_code: 1,
      stdout: "h1 is withheld: {no_flood}\n0 issued, 1 withheld\n",
    }

    expect document("h1/withheld").contains(no_flood)
    for name in ["policy", "limits", "trail"] { expect read_file("out/h1/{name}.txt") is none }
  })
}

test "a malformed pointer stops the run, even if no home would get it" with scenarios {
  (line, message) = each(
    ("? The flood exclusion still applies.", `a line that begins with ? needs a {ref NAME}`),
    (
      "? Clause \{ref flood} still applies, and so does clause \{ref\n    | wear}.",
      `a { isn't closed`,
    ),
  )
  with_tool(() => {
    ran = run_on(pointer_base.replace(flood_pointer, line), [columns, "h1,no,no,no"])
    expect_refused(ran, "a.txt:19: {message}")
  })
}

const dry_and_river: [Str] = [columns, "dry,no,no,no", "river,no,yes,no"]

// The clause's wording begins on line 32.
fn with_mold(lines: [Str]) -> Text {
  "{pointer_base}endorsement E-4: Mold\n  always\n  add clause mold after house: Mold\n"
    + lines.map(line => "    {line}\n").join("")
}

test "a ? line that is half a sentence stops the run" with scenarios {
  begun_above = with_mold(["| We pay for mold only where", `? clause {ref flood} allows it.`])
  ended_below =
    with_mold(["| We pay for mold.", `? Clauses {ref flood} and`, `? {ref wear} still apply.`])
  with_tool(() => {
    expect_refused(
      run_on(begun_above, dry_and_river),
      "a.txt:33: a ? line may be left out, so the line before it has to end a sentence",
    )
    expect_refused(
      run_on(ended_below, dry_and_river),
      "a.txt:33: a ? line may be left out, so it has to end a sentence or its paragraph",
    )
  })
}

test "a ? line may be a whole sentence, or a paragraph of its own" with scenarios {
  contents = with_mold([
    "| We pay for mold. (That includes",
    "| mildew.)",
    `? Clause {ref flood} calls it 'overflow.'`,
    "| Read these too:",
    "|",
    `? clause {ref flood};`,
    "|",
    "| your summary.",
  ])
  with_tool(() => {
    expect run_on(contents, dry_and_river) == CommandResult { stdout: "2 issued, 0 withheld\n" }
    expect paragraphs("river", "1.2")
      == ["We pay for mold. (That includes mildew.) Read these too:", "your summary."]
    expect paragraphs("dry", "1.2").size == 3
  })
}

test "a clause's replacement that has only ? lines stops the run" with scenarios {
  contents = pointer_base + """
    endorsement E-4: Larger House
      when worn = yes
      replace clause house: Your house
        ? We pay up to \{limit House: $400,000}, unless clause \{ref flood} applies.
        |
        ? Clause \{ref wear} applies too.
    """
  unseen = each("", "\n    | \u{200b}", "\n    |\n    | \u{ad} \{cite \u{2060}}")
  with_tool(
    () => expect_refused(
      run_on(contents + unseen, dry_and_river),
      "a.txt:31: a clause's replacement needs a | line, since its ? lines may all be left out",
    )
  )
}

test "a replacement outlasts its ? lines, though an added clause may not" with scenarios {
  contents = pointer_base + """
    endorsement E-4: Larger House
      always
      replace clause house: Your house
        | We pay up to \{limit House: $400,000}.
        ? Clause \{ref flood} still applies.
      add clause note after house: Rivers
        ? See clause \{ref flood}.
    """
  with_tool(() => {
    expect run_on(contents, dry_and_river) == CommandResult { stdout: "2 issued, 0 withheld\n" }
    for home in ["dry", "river"] {
      expect document("{home}/limits").contains("House  $400,000")
      expect document("{home}/policy").contains("1.2  Rivers") == (home == "dry")
    }
  })
}

test "a strike empties a chain of notes, and a definition that only points to it" with scenarios {
  contents = home_base + """
    fact river: yes or no
    fact wet: yes or no
    endorsement E-1: Flood Cover
      when river = yes
      strike clause flood
    endorsement E-2: Notes
      always
      add clause first after roof: First note
        ? See clause \{ref second}.
      add clause second after first: Second note
        ? See clause \{ref flood}.
      add term tide
        ? Water that clause \{ref flood} excludes.
    endorsement E-3: Tides
      when wet = yes
      add clause tides after house: Tides
        | Tell us of any [tide].
    """
  rows: [Str] = ["home,river,wet", "dry,no,yes", "river,yes,no", "both,yes,yes"]
  with_tool(() => {
    expect run_on(contents, rows) == CommandResult {
      exit_code: 1,
      stdout: "both is withheld: clause 'tides' uses the term 'tide', "
        + "which has no definition in this policy\n"
        + "2 issued, 1 withheld\n",
    }

    expect paragraphs("dry", "5") == ["See clause 6."]
      and paragraphs("dry", "6") == ["See clause 3."]
    expect not document("river/policy").contains("NOTE")
    expect document("river/policy").contains(":\n  E-1  Flood Cover\n\n")
  })
}

test "a sum is found across a line that's left out, and across two details" with scenarios {
  contents = with_mold([
    "| We pay up to 500 U.S.",
    `? (See clause {ref flood}.)`,
    "| dollars for mold.",
  ]) + """
      add clause size after mold: Size
        | Your house measures \{fact size} \{fact unit}.
    fact size: text
    fact unit: text
    """
  rows: [Str] = [
    "{columns},size,unit",
    "dry,no,no,no,900,square feet",
    "river,no,yes,no,900,square feet",
    "sum,no,no,no,900,dollars",
  ]
  with_tool(() => {
    expect run_on(contents, rows) == CommandResult {
      exit_code: 1,
      stdout: "river is withheld: leaving out a ? line would put a mistake in clause 'mold': "
        + "write a sum of money as \{limit LABEL: $500} or \{amount $500}\n"
        + "sum is withheld: unit has a sum of money, "
        + "which clause 'size' would state without marking it\n1 issued, 2 withheld\n",
    }

    for home in ["dry", "river", "sum"] {
      expect (read_file("out/{home}/policy.txt") is not none) == (home == "dry")
    }
  })
}

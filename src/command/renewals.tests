// Runs the command with old inputs, and reads back its notices.
import server/scenarios { CommandResult, read_file }
import ../main { with_tool }
import ./running { expect_refused, has_folder, notice_for, run_on }

const renewal_base = """
  fact cost: money
  fact deductible: money
  fact sump_pump: yes or no
  base B-1: Home Policy
    clause cover: What we cover
      | You pay the first \{amount deductible} of each loss.
      clause house: Your house
        | We cover the [dwelling] up to \{limit Dwelling: cost}, unless clause \{ref flood}
        | excludes the loss.
      clause sheds: Sheds
        | We cover sheds on the [premises] up to \{limit Sheds: 10% of cost}.
    clause exclusions: What we do not cover
      clause backup: Water backup
        | Water that backs up through a drain.
      clause flood: Flood
        | The overflow of a river.
      clause wear: Wear
        | Wear, rust or rot.
    term dwelling
      | The house on the [premises].
    term premises
      | The land that you own.

  endorsement E-1: Water Backup
    when sump_pump = yes
    strike clause backup
    add clause backup-cover after house: Water backup
      | We pay up to \{limit Water backup: $10,000} for water from a [sump].
    add term sump
      | A pit that collects water.

  """
const columns = "home,cost,deductible,sump_pump"
const one_home: [Str] = [columns, "h1,200000,500,no"]

fn h1_differs(counts: Str) -> CommandResult {
  CommandResult { stdout: "h1 differs: {counts}\n1 issued, 0 withheld\n" }
}

test "a home's new details change its limits, its wording or its endorsements" with scenarios {
  was: [Str] = [
    columns,
    "same,200000,500,no",
    "dearer,200000,500,no",
    "excess,200000,500,no",
    "pump,200000,500,no",
  ]
  now: [Str] = [
    columns,
    "same,200000,500,no",
    "dearer,208000.50,500,no",
    "excess,200000,1000,no",
    "pump,200000,500,yes",
  ]
  with_tool(() => {
    expect run_on(renewal_base, now, old_homes: was) == CommandResult {
      stdout: "same is unchanged\n"
        + "dearer differs: limits 2, removed 0, changed 0, added 0, renumbered 0\n"
        + "excess differs: limits 0, removed 0, changed 1, added 0, renumbered 0\n"
        + "pump differs: limits 1, removed 1, changed 0, added 2, renumbered 3\n"
        + "4 issued, 0 withheld\n",
    }

    expect notice_for("same") == "Nothing has changed."
    expect notice_for("dearer") == """
      Limits
      Limit Old amount New amount
      Dwelling $200,000 $208,000.50 raised
      Sheds $20,000 $20,800.05 raised
      """
    expect notice_for("excess") == """
      Changed
      old 1, new 1
      Was (old numbers): What we cover
      You pay the first $500 of each loss.
      Now (new numbers): What we cover
      You pay the first $1,000 of each loss.
      """
    expect notice_for("pump") == """
      Limits
      Limit Old amount New amount
      Water backup none $10,000 new
      Removed
      The numbers here are those of your old policy.
      old 2.1 Water backup
      Water that backs up through a drain.
      Added
      The numbers here are those of your new policy.
      new 1.2 Water backup
      We pay up to $10,000 for water from a "sump".
      new 3.3 "sump"
      A pit that collects water.
      Renumbered
      old 1.2 new 1.3 Sheds
      old 2.2 new 2.1 Flood
      old 2.3 new 2.2 Wear
      """
  })
}

test "of many edits to a library, only the one that's printed is a change" with scenarios {
  now = renewal_base
      .replace("limit Sheds", "limit SHEDS")
      .replace("| Water that backs", "| Water that\n      | backs")
      .replace("you own", "you own and live on")
      .replace("that collects water", "with a pump")
    + "endorsement E-2: Wear\n  always\n  replace clause wear: Wear\n    | Wear, rust or rot."
  with_tool(() => {
    expect run_on(now, one_home, old_library: renewal_base)
      == h1_differs("limits 0, removed 0, changed 1, added 0, renumbered 0")
    expect notice_for("h1") == """
      Changed
      old 3.2, new 3.2
      In your new policy, it is used by clauses 1.1, 1.2.
      Was (old numbers): "premises"
      The land that you own.
      Now (new numbers): "premises"
      The land that you own and live on.
      """
  })
}

test "a reference that keeps its number can still be seen to have changed" with scenarios {
  now = renewal_base.replace("ref flood", "ref wear")
    + "endorsement E-2: Flood\n  always\n  strike clause flood"
  with_tool(() => {
    expect run_on(now, one_home, old_library: renewal_base)
      == h1_differs("limits 0, removed 1, changed 1, added 0, renumbered 1")
    expect notice_for("h1") == """
      Removed
      The numbers here are those of your old policy.
      old 2.2 Flood
      The overflow of a river.
      Changed
      old 1.1, new 1.1
      Was (old numbers): Your house
      We cover the "dwelling" up to $200,000, unless clause 2.2 (Flood)
      excludes the loss.
      Now (new numbers): Your house
      We cover the "dwelling" up to $200,000, unless clause 2.2 (Wear)
      excludes the loss.
      Renumbered
      old 2.3 new 2.2 Wear
      """
  })
}

test "a renamed clause is removed and added, and a moved one is changed" with scenarios {
  wear = "    clause wear: Wear\n      | Wear, rust or rot.\n"
  now = renewal_base
    .replace("clause sheds", "clause outbuildings")
    .replace(wear, "")
    .replace("  clause exclusions", "{wear}  clause exclusions")
  with_tool(() => {
    expect run_on(now, one_home, old_library: renewal_base)
      == h1_differs("limits 0, removed 1, changed 1, added 1, renumbered 0")
    expect notice_for("h1") == """
      Removed
      The numbers here are those of your old policy.
      old 1.2 Sheds
      We cover sheds on the "premises" up to $20,000.
      Changed
      old 2.3, new 1.3
      It was inside old 2 (What we do not cover).
      It is now inside new 1 (What we cover).
      Was (old numbers): Wear
      Wear, rust or rot.
      Now (new numbers): Wear
      Wear, rust or rot.
      Added
      The numbers here are those of your new policy.
      new 1.2 Sheds
      We cover sheds on the "premises" up to $20,000.
      """
  })
}

test "only a home with both policies gets a notice" with scenarios {
  was: [Str] = [
    columns,
    "sold,100000,500,no",
    "h-2,200000,500,no",
    "H-3,200000,500,no",
    "H-4,lots,500,no",
    "burnt,100000,500,no",
  ]
  now: [Str] = [
    columns,
    "H-4,200000,500,no",
    "H-3,200000,500,maybe",
    "H-2,200000,500,no",
    "H-1,200000,500,no",
  ]
  with_tool(() => {
    expect run_on(renewal_base, now, old_homes: was) == CommandResult {
      exit_code: 1,
      stdout: """
        H-4 has no old policy
        H-3 is withheld: sump_pump isn't one of yes, no
        H-2 is unchanged
        H-1 is new
        sold is not renewed
        burnt is not renewed
        3 issued, 1 withheld

        """,
    }

    expect notice_for("H-2") == "Nothing has changed."
    for home in ["H-1", "H-3", "H-4"] { expect read_file("out/{home}/changes.txt") is none }
    expect read_file("out/H-3/withheld.txt") is not none and read_file("out/H-3/policy.txt") is none
    for id in ["sold", "burnt", "h-2"] { expect not has_folder("out/{id}") }
  })
}

test "the library and the table can both be new, with a fact that the old ones lack"
    with scenarios {
  all_risks = """
    fact all_risks: yes or no
    endorsement E-2: All Risks
      when all_risks = yes
      replace clause house: Your house
        | We cover the [dwelling] up to \{limit Dwelling: cost}.
      strike clause sheds
      strike clause flood
      strike clause wear
    """
  was: [Str] = [columns, "h1,200000,500,yes", "h2,200000,500,"]
  now: [Str] = ["{columns},all_risks", "h1,190000,500,yes,yes", "h2,200000,500,no,no"]
  with_tool(() => {
    expect run_on(renewal_base + all_risks, now, old_library: renewal_base, old_homes: was)
      == CommandResult {
        stdout: "h1 differs: limits 2, removed 4, changed 1, added 0, renumbered 3\n"
          + "h2 has no old policy\n2 issued, 0 withheld\n",
      }

    expect read_file("out/h2/changes.txt") is none
    expect notice_for("h1") == """
      Limits
      Limit Old amount New amount
      Dwelling $200,000 $190,000 lowered
      Sheds $20,000 none gone
      Removed
      The numbers here are those of your old policy.
      old 1.3 Sheds
      We cover sheds on the "premises" up to $20,000.
      old 2 What we do not cover
      old 2.1 Flood
      The overflow of a river.
      old 2.2 Wear
      Wear, rust or rot.
      Changed
      old 1.1, new 1.1
      Was (old numbers): Your house
      We cover the "dwelling" up to $200,000, unless clause 2.1 (Flood)
      excludes the loss.
      Now (new numbers): Your house
      We cover the "dwelling" up to $190,000.
      Renumbered
      old 3.1 new 2.1 "dwelling"
      old 3.2 new 2.2 "premises"
      old 3.3 new 2.3 "sump"
      """
  })
}

test "a new paragraph is a change, and so are two limits that trade places" with scenarios {
  was = """
    base B-1: Home Policy
      clause valuables: Valuables
        | We pay \{limit Cash: $200} for cash and \{limit Jewelry: $1,500} for jewelry.
      clause care: Care
        | Lock the doors. Drain the pipes.
      clause claims: Claims
        | Tell us of a loss under clause \{ref valuables}.
    """
  now = """
    base B-1: Home Policy
      clause claims: Claims
        | Tell us of a loss under clause \{ref valuables}.
      clause care: Care
        | Lock the doors.
        |
        | Drain the pipes.
      clause valuables: Valuables
        | We pay \{limit Jewelry: $1,500} for cash and \{limit Cash: $200} for jewelry.
    """
  with_tool(() => {
    expect run_on(now, one_home, old_library: was)
      == h1_differs("limits 0, removed 0, changed 2, added 0, renumbered 1")
    expect notice_for("h1") == """
      Changed
      old 2, new 2
      Was (old numbers): Care
      Lock the doors. Drain the pipes.
      Now (new numbers): Care
      Lock the doors.
      Drain the pipes.
      old 1, new 3
      Was (old numbers): Valuables
      We pay $200 for cash and $1,500 for jewelry.
      Now (new numbers): Valuables
      We pay $1,500 for cash and $200 for jewelry.
      Renumbered
      old 3 new 1 Claims
      """
  })
}

test "an unmarked sum in the old library stops the run" with scenarios {
  was = renewal_base.replace("or rot.", "or rot, over $500.")
  with_tool(() => {
    expect_refused(
      run_on(renewal_base, one_home, old_library: was),
      `old inputs: a.txt:18: write a sum of money as {limit LABEL: $500} or {amount $500}`,
    )
  })
}

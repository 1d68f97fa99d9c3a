// Runs the command on libraries whose terms have characters that can't be seen.
import server/scenarios { CommandResult, run_command, write_file }
import ../main { with_tool }
import ./running { document, expect_refused, home_base, notice_for, paragraphs, run_on }

const mold = "endorsement E-1: Mold\n  always\n  add clause mold after house: Mold\n"

test "a soft hyphen doesn't let a term be added twice" with scenarios {
  contents = home_base + mold + """
        | We pay for mold in the [dwel\u{ad}ling].
      add term dwel\u{ad}ling
        | The house and its sheds.
    """
  with_tool(() => {
    ran = run_on(contents, ["home", "h1"])
    expect_refused(ran, "a.txt:14: term 'dwelling' is already at a.txt:8")
  })
}

test "terms are used, replaced and ordered by what can be seen of them" with scenarios {
  contents = home_base + mold + """
        | We pay for mold in the [dwel\u{ad}ling] or its [attic].
      add term \u{200b}attic
        | The space under the roof.

    fact sheds: yes or no
    endorsement E-2: Sheds Too
      when sheds = yes
      replace term dwelling
        | The house and its sheds.

    fact worn: yes or no
    endorsement E-3: Walls Only
      when worn = yes
      replace term dwel\u{ad}ling
        | The walls of the house.
    """
  with_tool(() => {
    expect run_on(contents, ["home,sheds,worn", "plain,no,no", "worn,no,yes", "both,yes,yes"])
      == CommandResult {
        exit_code: 1,
        stdout: "both is withheld: E-2 and E-3 both change term 'dwelling', "
          + "and neither overrides the other\n2 issued, 1 withheld\n",
      }

    for (home, typed) in [("plain", "dwelling"), ("worn", "dwel\u{ad}ling")] {
      expect document("{home}/policy").lines().filter(line => line.starts_with("5.")).join(", ")
        == "5.1  \"\u{200b}attic\", 5.2  \"{typed}\""
    }

    expect paragraphs("worn", "5.2") == ["The walls of the house."]
    expect paragraphs("plain", "2")
      == ["We pay for mold in the \"dwel\u{ad}ling\" or its \"attic\"."]
  })
}

test "a definition whose term has only lost a soft hyphen is under Changed" with scenarios {
  with_tool(() => {
    write_file("lib/a.txt", home_base)
    write_file("old/a.txt", home_base.replace("term dwelling", "term dwel\u{ad}ling"))
    write_file("homes.csv", "home\nh1\n")

    // The last of a repeated option counts.
    expect run_command("lib homes.csv out --old-library lib --old-library old") == CommandResult {
      stdout: "h1 differs: limits 0, removed 0, changed 1, added 0, renumbered 0\n"
        + "1 issued, 0 withheld\n",
    }

    expect notice_for("h1") == """
      Changed
      old 4.1, new 4.1
      In your new policy, it is used by clause 1.
      Was (old numbers): "dwel\u{ad}ling"
      The house that you live in.
      Now (new numbers): "dwelling"
      The house that you live in.
      """
  })
}

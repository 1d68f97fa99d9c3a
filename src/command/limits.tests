// Runs the command, to see that the summary agrees with the wording.
import server/scenarios { CommandResult }
import ../main { with_tool }
import ./running { home_base, limits_of, run_on }

test "a limit that's stated twice is listed twice, and has one amount" with scenarios {
  contents = home_base + """
    fact cost: money
    endorsement E-1: Rebuilding
      always
      add clause rebuild after house: Rebuilding
        | We rebuild for up to \{limit HOU\u{ad}SE: cost}.
    """
  rows: [Str] = ["home,cost", "same,200000", "dearer,200000.01"]
  with_tool(() => {
    expect run_on(contents, rows) == CommandResult {
      exit_code: 1,
      stdout: "dearer is withheld: the limit 'House' is both $200,000 and $200,000.01\n"
        + "1 issued, 1 withheld\n",
    }

    expect limits_of("same") == ["House $200,000 1", "HOUSE $200,000 2"]
  })
}

test "an address is printed, unless it would change a limit or pass for a term" with scenarios {
  contents = home_base + """
    fact address: text
    fact basis: text
    endorsement E-1: Sheds
      always
      add clause sheds after house: Sheds
        | At \{fact address}, we pay up to \{limit Sheds: $2} \{fact basis}.
    """
  rows: [Str] = [
    "home,address,basis",
    "street,12 Dollar Street,per loss",
    "scaled,1 Elm Street,million",
    `quoted,"""Rose Cottage""",per loss`,
  ]
  with_tool(() => {
    expect run_on(contents, rows) == CommandResult {
      exit_code: 1,
      stdout: "scaled is withheld: basis has a sum of money, "
        + "which clause 'sheds' would state without marking it\n"
        + "quoted is withheld: address has double quotation marks, "
        + "which would pass for a defined term in clause 'sheds': use ' marks\n"
        + "1 issued, 2 withheld\n",
    }

    expect limits_of("street") == ["House $200,000 1", "Sheds $2 2"]
  })
}

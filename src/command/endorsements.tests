// Runs the command, to see which endorsements a home gets and which of them prevails.
import server/scenarios { CommandResult }
import ../main { with_tool }
import ./running { document, home_base, limits_of, paragraphs, run_on }

test "a blank only withholds a home whose condition or wording needs it" with scenarios {
  contents = home_base + """
    fact age: whole number
    fact coastal: yes or no
    fact cost: money
    endorsement E-1: Older Roof
      when age >= 20
      or when age >= 15 and coastal = yes
      replace clause roof: Older roofs
        | We pay up to \{limit Roof: 7.5% of cost}.
    """
  rows: [Str] = [
    "home,age,coastal,cost", "young,14,,", "old,20,,100000.20", "unsure,15,,100000",
    "unpriced,15,YES,",
  ]
  with_tool(() => {
    expect run_on(contents, rows) == CommandResult {
      exit_code: 1,
      stdout: "unsure is withheld: coastal is blank, and is needed to tell whether E-1 applies\n"
        + "unpriced is withheld: cost is blank, and clause 'roof' needs it\n"
        + "2 issued, 2 withheld\n",
    }

    expect limits_of("old") == ["House $200,000 1", "Roof $7,500.02 3"]
    expect limits_of("young") == ["House $200,000 1"]
    expect document("young/trail").contains("why each is attached\n  none\n")
  })
}

test "a priority settles a pair, but not a chain or a circle" with scenarios {
  contents = home_base + """
    fact a: yes or no
    fact b: yes or no
    fact c: yes or no
    fact d: yes or no
    endorsement E-1: Roof Terms
      when a = yes
      overrides E-2
      replace clause roof: Roofs
        | We pay up to \{limit Roof: $1,000}.
    endorsement E-2: Roof Terms
      when b = yes
      overrides E-3, E-4
      replace clause roof: Roofs
        | We pay up to \{limit Roof: $2,000}.
    endorsement E-3: Roof Terms
      when c = yes
      replace clause roof: Roofs
        | We pay up to \{limit Roof: $3,000}.
    endorsement E-4: Roof Terms
      when d = yes
      overrides E-1
      replace clause roof: Roofs
        | We pay up to \{limit Roof: $4,000}.
    """
  rows: [Str] = [
    "home,a,b,c,d", "pair,yes,yes,no,no", "chain,yes,yes,yes,no", "circle,yes,yes,no,yes",
  ]
  with_tool(() => {
    expect run_on(contents, rows) == CommandResult {
      exit_code: 1,
      stdout: "chain is withheld: E-1 and E-3 both change clause 'roof', "
        + "and neither overrides the other\n"
        + "circle is withheld: B-1, E-1, E-2, E-4 all change clause 'roof', "
        + "and their priorities go round in a circle\n"
        + "1 issued, 2 withheld\n",
    }

    expect limits_of("pair") == ["House $200,000 1", "Roof $1,000 3"]
  })
}

test "a home is withheld if it lacks what an endorsement builds on" with scenarios {
  contents = home_base + """
    fact garden: yes or no
    fact pick: one of pond, wider, tree
    endorsement E-1: Garden
      when garden = yes
      add clause garden after house: Garden
        | We cover each [tree].
      add term tree
        | A tall plant.
    endorsement E-2: Pond
      when pick = pond
      add clause pond inside garden: Ponds
        | We cover ponds.
    endorsement E-3: Wider Garden
      when pick = wider
      overrides E-1
      replace clause garden: Garden
        | We cover all plants.
    endorsement E-4: Shrubs
      when pick = tree
      overrides E-1
      replace term tree
        | A tall plant or a shrub.
    """
  rows: [Str] = ["home,garden,pick", "h1,no,pond", "h2,no,wider", "h3,no,tree", "h4,yes,pond"]
  with_tool(() => {
    expect run_on(contents, rows) == CommandResult {
      exit_code: 1,
      stdout: "h1 is withheld: E-2 words clause 'pond', but the clause that "
        + "it belongs inside isn't in this policy\n"
        + "h2 is withheld: E-3 replaces clause 'garden', which isn't in this policy\n"
        + "h3 is withheld: E-4 replaces term 'tree', which isn't in this policy\n"
        + "1 issued, 3 withheld\n",
    }

    expect document("h4/policy").contains("\n2    GARDEN\n")
    expect document("h4/policy").contains("\n2.1  Ponds\n")
    expect paragraphs("h4", "2.1") == ["We cover ponds."]
  })
}

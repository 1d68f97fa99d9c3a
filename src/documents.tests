import ./issuing { issued }

const library_text = """
  fact pool: yes or no
  fact worth: money
  base B: Home Policy
    clause cover: Cover
      clause tent: Tents
        | Not covered.
      clause shed: Sheds
        | We pay up to \{limit Sheds: 10% of worth} for a [shed], unless clause \{ref flood}
        | says otherwise.
        |
        | Ask first.
    clause flood: Flood
      | Not covered.
    term shed
      | A small building.
  endorsement E1: Pools
    when pool = yes
    overrides E2
    strike clause tent
    add clause pool after cover: Pools
      | Up to \{limit Pools: $900.50}.
    replace clause flood: Water
      | Covered.
  endorsement E2: Floods
    when worth > 1000
    strike clause flood
  """

test "the policy reads as one contract" {
  expect policy_text(issued(library_text)) == """
    Home Policy (B)
    Policy wording for home H1

    These endorsements are already written into the wording below:
      E1  Pools

    Words in double quotation marks are defined in clause 4.


    1    COVER

    1.1  Sheds
         We pay up to $25,000 for a "shed", unless clause 3 says otherwise.

         Ask first.


    2    POOLS
         Up to $900.50.


    3    WATER
         Covered.


    4    DEFINITIONS

    4.1  "shed"
         A small building.

    """
}

test "the summary gives each limit and its clause" {
  expect limits_text(issued(library_text)) == """
    Home Policy (B)
    Summary of limits for home H1

      Limit   Amount  Clause
      Sheds  $25,000  1.1
      Pools  $900.50  2

    """
}

test "the trail gives each clause's source, and what was set aside" {
  expect trail_text(issued(library_text)) == """
    Home Policy (B)
    Trail of sources for home H1

    Endorsements, and why each is attached
      E1  Pools   pool = yes
      E2  Floods  worth > $1,000

    Clauses
      1 Cover     B (f:4)
      1.1 Sheds   B (f:7)
      2 Pools     E1 (f:20)
      3 Water     E1 (f:22)
                    overrides the wording in B (f:12)
                    overrides the strike in E2 (f:26)
      4.1 "shed"  B (f:14)

    Struck out
      clause 'tent'  E1 (f:19)
                       overrides the wording in B (f:5)

    """
}

test "a policy with no endorsements, terms or limits" {
  plain = issued("base B: Plain\n  clause a: All\n    | {"word ".repeat(15)}")
  expect policy_text(plain)
    == "Plain (B)\nPolicy wording for home H1\n\n\n1  ALL\n  {" word".repeat(14)}\n   word\n"
  expect limits_text(plain).ends_with("\nThe wording states no limits.\n")
  expect trail_text(plain).ends_with("\nStruck out\n  none\n")
}

fn notice(was: Str, now: Str) -> Text {
  (earlier, renewed) = (issued(was).contract, issued(now))
  changes_text(earlier, renewed, differences.find(earlier, renewed.contract))
}

test "a notice says so if nothing has changed" {
  expect notice(library_text, library_text)
    == "Home Policy (B)\nNotice of changes for home H1\n\nNothing has changed.\n"
}

test "a notice leaves out its empty sections" {
  expect notice(library_text, library_text.replace("$900.50", "$900.49")) == """
    Home Policy (B)
    Notice of changes for home H1


    Limits
      Limit  Old amount  New amount
      Pools     $900.50     $900.49  lowered

    """
}

test "a notice quotes each policy with its own numbers, headings and amounts" {
  renewed = """
    fact worth: money
    base B2: Home Plus
      clause flood: Rising water
        | Covered.
        clause shed: Sheds
          | We pay up to \{limit Sheds: 20% of worth} for a [shed], unless clause \{ref flood}
          | says otherwise.
      clause boat: Boats
        | Up to \{limit Boats: $70}, as in clause \{ref shed}.
      term shed
        | A small hut.
    """
  expect notice(library_text, renewed) == """
    Home Plus (B2)
    Notice of changes for home H1


    Limits
      Limit  Old amount  New amount
      Sheds     $25,000     $50,000  raised
      Boats        none         $70  new
      Pools     $900.50        none  gone


    Removed
      The numbers here are those of your old policy.

      old 1  Cover

      old 2  Pools
        Up to $900.50.


    Changed

      old 3, new 1
        Was (old numbers): Water
          Covered.
        Now (new numbers): Rising water
          Covered.

      old 1.1, new 1.1
        It was inside old 1 (Cover).
        It is now inside new 1 (Rising water).
        Was (old numbers): Sheds
          We pay up to $25,000 for a "shed", unless clause 3 (Water) says
          otherwise.

          Ask first.
        Now (new numbers): Sheds
          We pay up to $50,000 for a "shed", unless clause 1 (Rising water) says
          otherwise.

      old 4.1, new 3.1
        In your new policy, it is used by clause 1.1.
        Was (old numbers): "shed"
          A small building.
        Now (new numbers): "shed"
          A small hut.


    Added
      The numbers here are those of your new policy.

      new 2  Boats
        Up to $70, as in clause 1.1 (Sheds).

    """
}

test "a notice tells of a move to the top level, and ends with what's only renumbered" {
  moved = library_text.replace("pool after cover", "pool inside cover")
  expect notice(moved, library_text) == """
    Home Policy (B)
    Notice of changes for home H1


    Changed

      old 1.2, new 2
        It was inside old 1 (Cover).
        It is now at the top level.
        Was (old numbers): Pools
          Up to $900.50.
        Now (new numbers): Pools
          Up to $900.50.


    Renumbered
      old 2    new 3    Water
      old 3.1  new 4.1  "shed"

    """
}

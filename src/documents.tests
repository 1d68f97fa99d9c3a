import ./homes
import ./library { File }

const library_text = """
  fact pool: yes or no
  fact worth: money
  base B: Home Policy
    clause cover: Cover
      clause tent: Tents
        | Not covered.
      clause shed: Sheds
        | We pay up to \{limit Sheds: 10% of worth} for a [shed], unless clause \{ref flood}
        | says otherwise.
        |
        | Ask first.
    clause flood: Flood
      | Not covered.
    term shed
      | A small building.
  endorsement E1: Pools
    when pool = yes
    overrides E2
    strike clause tent
    add clause pool after cover: Pools
      | Up to \{limit Pools: $900.50}.
    replace clause flood: Water
      | Covered.
  endorsement E2: Floods
    when worth > 1000
    strike clause flood
  """

fn issued(contents: Str = library_text) -> Policy {
  found = library.read([File { name: "f", contents }])
  policy.issue(found, homes.read("f", "home,pool,worth\nH1,yes,250000", found.facts)[0])
}

test "the policy reads as one contract" {
  expect policy_text(issued()) == """
    Home Policy (B)
    Policy wording for home H1

    These endorsements are already written into the wording below:
      E1  Pools

    Words in double quotation marks are defined in clause 4.


    1    COVER

    1.1  Sheds
         We pay up to $25,000 for a "shed", unless clause 3 says otherwise.

         Ask first.


    2    POOLS
         Up to $900.50.


    3    WATER
         Covered.


    4    DEFINITIONS

    4.1  "shed"
         A small building.

    """
}

test "the summary gives each limit and its clause" {
  expect limits_text(issued()) == """
    Home Policy (B)
    Summary of limits for home H1

      Limit   Amount  Clause
      Sheds  $25,000  1.1
      Pools  $900.50  2

    """
}

test "the trail gives each clause's source, and what was set aside" {
  expect trail_text(issued()) == """
    Home Policy (B)
    Trail of sources for home H1

    Endorsements, and why each is attached
      E1  Pools   pool = yes
      E2  Floods  worth > $1,000

    Clauses
      1 Cover     B (f:4)
      1.1 Sheds   B (f:7)
      2 Pools     E1 (f:20)
      3 Water     E1 (f:22)
                    overrides the wording in B (f:12)
                    overrides the strike in E2 (f:26)
      4.1 "shed"  B (f:14)

    Struck out
      clause 'tent'  E1 (f:19)
                       overrides the wording in B (f:5)

    """
}

test "a policy with no endorsements, terms or limits" {
  plain = issued("base B: Plain\n  clause a: All\n    | {"word ".repeat(15)}")
  expect policy_text(plain)
    == "Plain (B)\nPolicy wording for home H1\n\n\n1  ALL\n  {" word".repeat(14)}\n   word\n"
  expect limits_text(plain).ends_with("\nThe wording states no limits.\n")
  expect trail_text(plain).ends_with("\nStruck out\n  none\n")
}

# A made-up wording, to show the format.
base HP-100: Home Policy

  clause agreement: Our agreement
    | We insure {fact insured} ([you]) for the [dwelling] at {fact address}.
    |
    | [You] pay the first {amount deductible} of each loss under clause {ref property}.

  clause property: Property we cover
    clause dwelling: Your dwelling
      | We cover sudden damage to the [dwelling] up to {limit Dwelling: rebuild_cost}, unless
      | clause {ref exclusions} excludes it.
    clause structures: Other structures
      | We cover other structures on the [premises] up to
      | {limit Other structures: 10% of rebuild_cost}.
    clause contents: Your belongings
      | We cover belongings up to {limit Belongings: 50% of rebuild_cost} in all, with these
      | limits inside that sum.
      clause cash: Cash
        | We pay up to {limit Cash: $200} for cash.
      clause jewelry: Jewelry
        | We pay up to {limit Jewelry: $1,500} for jewelry and watches.
    clause living-costs: Living elsewhere
      | If a loss under clause {ref dwelling} makes the [dwelling] unfit to live in, we pay your
      | extra living costs up to {limit Living elsewhere: 20% of rebuild_cost}.

  clause exclusions: What we do not cover
    clause backup: Water backup
      | We do not cover water that backs up through a sewer or a drain.
    clause flood: Flood
      | We do not cover [floods|flood].
    clause wear: Wear and tear
      | We do not cover wear, rust or rot.

  clause settlement: How we settle a loss
    clause repairs: Repairs
      | We pay the [replacement cost], except as clause {ref roof} says.
    clause roof: Roofs
      | For a roof, we pay the [replacement cost] once the work is done.

  term you
    | The person named in clause {ref agreement}, and their family who live with them.
  term dwelling
    | The house on the [premises], with anything that is attached to it.
  term premises
    | The land and buildings at {fact address}.
  term flood
    | [Surface water], or the overflow of a river, a lake or the sea.
  term surface water
    | Rain or melted snow that lies on or runs over the ground.
  term replacement cost
    | What it costs to repair or replace property with new property of the same kind.
  term actual cash value
    | The [replacement cost], less [depreciation].
  term depreciation
    | The loss in value that comes from age and wear.

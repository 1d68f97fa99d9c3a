endorsement HE-210: Water Backup
  when sump_pump = yes
  strike clause backup
  add clause backup-cover after structures: Water backup
    | We pay up to {limit Water backup: $10,000} for water that backs up through a sewer, a
    | drain or a [sump].
    ? Clause {ref flood} still applies.
  add term sump
    | A pit in the [dwelling] that collects water to be pumped away.

endorsement HE-220: Scheduled Jewelry
  when scheduled_jewelry = yes
  replace clause jewelry: Scheduled jewelry
    | We pay up to {limit Jewelry: jewelry_value} for jewelry and watches, anywhere in the world.

endorsement HE-310: Older Roof
  when roof_age >= 20
  or when roof_age >= 15 and coastal = yes
  overrides HE-320
  replace clause roof: Older roofs
    | For a roof, we pay only its [actual cash value].

endorsement HE-320: Coastal Wind
  when coastal = yes
  replace clause roof: Roofs near the coast
    | For a roof, we pay the [replacement cost] once the work is done, but no more than
    | {limit Wind damage to a roof: 7.5% of rebuild_cost} for damage by wind.

# This has no declared priority with HE-220, so a rented home with scheduled jewelry is withheld.
endorsement HE-410: Rented Home
  when occupancy = rented
  strike clause contents
  replace clause living-costs: Lost rent
    | If a loss under clause {ref dwelling} makes the [dwelling] unfit to live in, we pay the rent
    | that [you] lose, up to {limit Lost rent: 10% of rebuild_cost}.

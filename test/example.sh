#!/bin/sh
# Runs the built program, $PROGRAM, on the example.
set -e

example=$(dirname "$0")/../example
code=0
"$PROGRAM" "$example/library" "$example/homes.csv" policies > printed || code=$?
[ "$code" = 1 ]

diff - printed <<'END'
H-1004 is withheld: HE-220 and HE-410 both change clause 'jewelry', and neither overrides the other
3 issued, 1 withheld
END

diff - policies/H-1003/limits.txt <<'END'
Home Policy (HP-100)
Summary of limits for home H-1003

  Limit                    Amount  Clause
  Dwelling               $220,000  2.1
  Other structures        $22,000  2.2
  Lost rent               $22,000  2.3
  Wind damage to a roof   $16,500  4.2
END

# The flood exclusion moves up when the one above it is struck, and the reference follows it.
grep -qx '3.2 *Flood' policies/H-1001/policy.txt
grep -qx '3.1 *Flood' policies/H-1002/policy.txt
grep -qF 'Clause 3.1 still applies' policies/H-1002/policy.txt

# Only an older roof brings in "actual cash value", and through it "depreciation".
grep -qx '5.2 *"depreciation"' policies/H-1002/policy.txt
[ "$(grep -l depreciation policies/*/policy.txt)" = policies/H-1002/policy.txt ]

# HE-310 overrides HE-320's only change, so HE-320 is in the trail and not in the policy's list.
grep '^  HE-' policies/H-1002/policy.txt > listed
diff - listed <<'END'
  HE-210  Water Backup
  HE-220  Scheduled Jewelry
  HE-310  Older Roof
END
grep -qx '  HE-320 *Coastal Wind *coastal = yes' policies/H-1002/trail.txt

# At renewal, H-1001 has a sump pump and a higher rebuild cost. That changes no clause it had.
sed '/^H-1001/s/300000,1000,owner,6,no,no/320000,1000,owner,6,no,yes/' "$example/homes.csv" > new.csv
code=0
"$PROGRAM" "$example/library" new.csv renewed --old-homes "$example/homes.csv" > printed || code=$?
[ "$code" = 1 ]

diff - printed <<'END'
H-1001 differs: limits 5, removed 1, changed 0, added 2, renumbered 8
H-1002 is unchanged
H-1003 is unchanged
H-1004 is withheld: HE-220 and HE-410 both change clause 'jewelry', and neither overrides the other
3 issued, 1 withheld
END
grep -qx ' *Dwelling *$300,000 *$320,000 *raised' renewed/H-1001/changes.txt
grep -qF 'Clause 3.1 (Flood) still applies' renewed/H-1001/changes.txt

# Once the flood exclusion is struck, Water Backup's pointer to it drops out.
mkdir flooded
cp "$example"/library/* flooded
printf 'endorsement HE-230: Flood\n  always\n  strike clause flood\n' > flooded/flood.txt
grep -v '^H-1004' "$example/homes.csv" > three.csv
[ "$("$PROGRAM" flooded three.csv covered)" = '3 issued, 0 withheld' ]
[ "$(grep -c 'still applies' covered/H-1002/policy.txt)" = 0 ]
grep -q "^  a line of clause 'backup-cover' *HE-210 (endorsements.txt:7)" covered/H-1002/trail.txt

#!/bin/sh
# Runs $PROGRAM on a library several times the size of a real one: 2,000 subclauses, a chain of
# 1,000 definitions and 200 endorsements. HOMES sets the number of homes.
set -e
homes=${HOMES:-201}

mkdir library
awk 'BEGIN {
  print "fact age: whole number\nfact worth: money\nbase B: Large"
  for (s = 0; s < 200; s++) {
    print "  clause s" s ": Topic " s
    for (c = 0; c < 10; c++) {
      print "    clause s" s "c" c ": Peril " c
      print "      | We pay up to {limit Item " s "-" c ": 10% of worth} for a [t0]."
      print "      | See clause {ref s199c9}."
    }
  }
  for (t = 0; t < 1000; t++) print "  term t" t "\n    | A kind of [t" (t + 1) % 1000 "]."
  for (e = 0; e < 200; e++) print "endorsement E" e ": More\n  when age > " e "\n  strike clause s" e "c0"
}' > library/all.txt
awk -v homes="$homes" 'BEGIN {
  print "home,age,worth"
  for (h = 0; h < homes; h++) print "H" h "," h ",123450"
}' > homes.csv

[ "$("$PROGRAM" library homes.csv out)" = "$homes issued, 0 withheld" ]

[ "$(grep -cF 'See clause 200.10.' out/H0/policy.txt)" = 2000 ]
[ "$(grep -cF 'See clause 200.9.' out/H200/policy.txt)" = 1800 ]
[ "$(grep -cF '$12,345' out/H200/policy.txt)" = 1800 ]
[ "$(grep -cF '$12,345' out/H200/limits.txt)" = 1800 ]
[ "$(grep -cF 'A kind of' out/H200/policy.txt)" = 1000 ]
[ "$(grep -cx '  E[0-9]* *More' out/H200/policy.txt)" = 200 ]

# At renewal every limit and every definition differs, and each clause uses them all.
mkdir old
sed 's/10% of/5% of/; s/A kind of/A sort of/' library/all.txt > old/all.txt
printf 'home,age,worth\nH0,0,123450\nH200,200,123450\n' > new.csv
printf 'home,age,worth\nH0,0,123450\nH200,0,123450\n' > old.csv
"$PROGRAM" library new.csv renewed --old-library old --old-homes old.csv > printed
diff - printed <<'END'
H0 differs: limits 2000, removed 0, changed 1000, added 0, renumbered 0
H200 differs: limits 2000, removed 200, changed 1000, added 0, renumbered 1800
2 issued, 0 withheld
END
cmp out/H200/policy.txt renewed/H200/policy.txt
[ "$(grep -c '$6,172.50 *$12,345 *raised' renewed/H200/changes.txt)" = 1800 ]
[ "$(grep -cF ' 200.9.' renewed/H200/changes.txt)" = 1000 ]

# Every subclause has a ? line, which only H200 loses. It also loses a chain of 200 clauses, each of
# which only points to the one before.
mkdir pointers
sed 's/| See clause {ref s199c9}/? See clause {ref s199c0}/' library/all.txt > pointers/all.txt
awk 'BEGIN {
  print "endorsement P: Pointers\n  always"
  for (p = 0; p < 200; p++) {
    print "  add clause p" p " after s199: Pointer"
    print "    ? See clause {ref " (p ? "p" (p - 1) : "s199c0") "}."
  }
}' > pointers/chain.txt
[ "$("$PROGRAM" pointers new.csv pointed)" = '2 issued, 0 withheld' ]
[ "$(grep -cF 'See clause' pointed/H0/policy.txt)" = 2200 ]
[ "$(grep -cF 'a line of clause' pointed/H200/trail.txt)" = 2000 ]
sed 's/ See clause 200.9.//' out/H200/policy.txt | cmp - pointed/H200/policy.txt

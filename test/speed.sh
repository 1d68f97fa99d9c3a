#!/bin/sh
# Times $PROGRAM on pairs of libraries that should take about as long as each other. It compares
# their own processor time, which depends little on the disk or on what else is running.
set -eu
homes=1000

# Only the last detail can make a sum.
{
  echo "home,$(seq -s, -f f%g 160)"
  seq -f "h%g$(printf ',Brick veneer%.0s' $(seq 159)),dollars" $homes
} > homes.csv

# Prints the seconds that the library in the folder $1 takes, in the quicker of two runs.
seconds() {
  for _ in 1 2; do
    rm -rf out
    ("$PROGRAM" "$1" homes.csv out | tail -n 1 > "$1.tally"; times) |
      awk 'END { split($1, time, /[ms]/); print time[1] * 60 + time[2] }'
  done | sort -n | head -n 1
}

# Compares the library in hard/ with the one in easy/. $1 names the case, and $2 homes are issued.
expect_about_as_long() {
  hard=$(seconds hard) easy=$(seconds easy)
  echo "$1: $hard s, against $easy s"
  for library in hard easy; do
    echo "$2 issued, $((homes - $2)) withheld" | diff - $library.tally
  done
  awk "BEGIN { exit !($hard <= 2.5 * $easy + 0.1) }"
}

mkdir hard easy

# Prints a library with the sentence $2 for each of $1 details, where & is the detail's number.
declarations() {
  seq -f 'fact f%g: text' "$1"
  printf 'base B: Home\n  clause d: Declarations\n'
  seq "$1" | sed "s/.*/$2/"
}

compare_declarations() {
  declarations "$1" "    | $2" > hard/a.txt
  declarations "$1" "    clause d&: Detail\n      | $2" > easy/a.txt
  expect_about_as_long "$1 times '$2' in one paragraph" "$3"
}

compare_declarations 40 'In your application, you gave this detail of your home as {fact f&}.' $homes
compare_declarations 160 '{fact f&}' $homes
compare_declarations 80 '{fact f1} goes with {fact f&}.' $homes
compare_declarations 160 'You have 5 {fact f&}.' 0

repeated() { for _ in $(seq "$1"); do echo "$2"; done; }

# Each of $2 clauses has the wording $3, and only the library in hard/ strikes clause z.
compare_pointers() {
  {
    printf 'base B: Home\n  term loss\n    | Harm.\n'
    printf '  clause z: Flood\n    | No floods.\n'
    for clause in $(seq "$2"); do printf '  clause c%s: Cover\n%s\n' "$clause" "$3"; done
  } | tee hard/a.txt > easy/a.txt
  printf 'endorsement E: Flood\n  always\n  strike clause z\n' >> hard/a.txt
  expect_about_as_long "leaving out $1" $homes
}

cover='    | We cover direct physical loss to the property described here.'
pointer='    ? Clause {ref z} still applies.'
compare_pointers 'the last line of each clause' 50 "$(repeated 20 "$cover"; echo "$pointer")"
compare_pointers 'the last of many paragraphs' 25 \
  "$(repeated 20 "$(echo "$cover"; echo '    |')"; echo "$pointer")"
compare_pointers 'many lines of one paragraph' 1 \
  "$(repeated 100 "$(repeated 5 "$cover"; echo "$pointer")")"

marked='    | We cover a [loss] under clause {ref c1}, if the house dates from 1950.'
compare_pointers 'a line between marks and figures' 10 \
  "$(repeated 10 "$marked"; echo "$pointer"; repeated 10 "$marked")"

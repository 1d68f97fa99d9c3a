#!/bin/sh
# Tests the output and exit codes of the built program, $PROGRAM. It runs in an empty folder.
set -eu

# Runs a command, saves what it prints in the files out and err, and checks its exit code.
expect_exit() {
  expected_code=$1
  shift
  code=0
  "$@" > out 2> err || code=$?
  if [ "$code" != "$expected_code" ]; then
    echo "$*: expected exit code $expected_code, but got $code: $(cat err)"
    exit 1
  fi
}

expect_text() {
  grep -qF -- "$2" "$1" || { echo "expected '$2' in $1, but got: $(cat "$1")"; exit 1; }
}

mkdir library empty
printf 'fact age: whole number\nbase B: Base\n  clause a: A\n    | Aged {fact age}.\n' > library/base
printf 'home,age\nH1,7\n' > homes.csv
expect_exit 0 "$PROGRAM" library homes.csv first
expect_text first/H1/policy.txt 'Aged 7.'

expect_exit 3 "$PROGRAM" library homes.csv first
expect_text err 'already exists'

printf 'H2,\n' >> homes.csv
expect_exit 1 "$PROGRAM" library/ homes.csv empty/
expect_text out '1 issued, 1 withheld'
[ "$(ls empty/H2)" = withheld.txt ]

# An empty folder is refused unless it's given by its own name.
mkdir spare
ln -s spare link
expect_exit 3 "$PROGRAM" library homes.csv link
expect_text err 'give the folder by its own name'
expect_exit 3 sh -c 'cd spare && "$PROGRAM" ../library ../homes.csv .'
expect_text err 'give the folder by its own name'
[ -z "$(ls -A spare)" ]

# The longest id fits on a real disk.
longest=$(printf '%0255d' 1)
printf 'home,age\n%s,7\n' "$longest" > longest.csv
expect_exit 0 "$PROGRAM" library longest.csv longest
expect_text "longest/$longest/policy.txt" 'Aged 7.'

# An endorsement in a subfolder mustn't be passed over.
mkdir library/more
expect_exit 2 "$PROGRAM" library homes.csv second
expect_text err 'library/more'
[ ! -e second ]

expect_exit 0 "$PROGRAM" --help
expect_text out usage

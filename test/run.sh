#!/bin/sh
# Tests the output and exit codes of the built program, $PROGRAM. It runs in an empty folder.
set -eu

# Runs a command, saves what it prints in the files out and err, and checks its exit code.
expect_exit() {
  expected_code=$1
  shift
  code=0
  "$@" > out 2> err || code=$?
  if [ "$code" != "$expected_code" ]; then
    echo "$*: expected exit code $expected_code, but got $code: $(cat err)"
    exit 1
  fi
}

expect_text() {
  grep -qF -- "$2" "$1" || { echo "expected '$2' in $1, but got: $(cat "$1")"; exit 1; }
}

mkdir library empty
printf 'fact age: whole number\nbase B: Base\n  clause a: A\n    | Aged {fact age}.\n' > library/base
printf 'home,age\nH1,7\n' > homes.csv
expect_exit 0 "$PROGRAM" library homes.csv first
expect_text first/H1/policy.txt 'Aged 7.'

expect_exit 3 "$PROGRAM" library homes.csv first
expect_text err 'already exists'

printf 'H2,\n' >> homes.csv
expect_exit 1 "$PROGRAM" library/ homes.csv empty/
expect_text out '1 issued, 1 withheld'
[ "$(ls empty/H2)" = withheld.txt ]

# Runs the program in the folder $1, with $2 as its output.
write_from() {
  (top=$PWD && cd "$1" && "$PROGRAM" "$top/library" "$top/homes.csv" "$2")
}

# However an empty folder is named, the advice can be followed.
mkdir spare
ln -s spare link
ln -s link chain
for name in . ./ ./. ../spare/. ../link ../link/ ../link/. ../link/./ ../chain "$PWD/link"; do
  expect_exit 3 write_from spare "$name"
  expect_text err 'give the folder by its own name'
  [ -z "$(ls -A spare)" ] && [ -L link ] || { echo "$name was changed"; exit 1; }
done
expect_exit 1 write_from . spare

# Its own name won't help with a folder that's full, or with a link to something else.
ln -s nowhere dangling
ln -s homes.csv file
for name in spare spare/./ link dangling file; do
  expect_exit 3 write_from . "$name"
  expect_text err 'already exists: name a new or empty folder'
done

# A link on the way to the folder is fine.
expect_exit 1 write_from . link/new

# The longest id fits on a real disk.
longest=$(printf '%0255d' 1)
printf 'home,age\n%s,7\n' "$longest" > longest.csv
expect_exit 0 "$PROGRAM" library longest.csv longest
expect_text "longest/$longest/policy.txt" 'Aged 7.'

# A table that comes through a pipe can stand in for the old one too.
cp -R library old
cat longest.csv | expect_exit 0 "$PROGRAM" --old-library old library /dev/stdin piped
expect_text "piped/$longest/changes.txt" 'Nothing has changed.'

# An endorsement in a subfolder mustn't be passed over.
mkdir library/more
expect_exit 2 "$PROGRAM" library homes.csv second
expect_text err 'library/more'
[ ! -e second ]

expect_exit 0 "$PROGRAM" --help
expect_text out usage

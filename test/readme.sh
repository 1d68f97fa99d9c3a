#!/bin/sh
# Runs README.md's commands with $PROGRAM, and checks that it shows what they print and write.
set -eu

top=$(dirname "$0")/..
mkdir tmp
ln -s "$PROGRAM" tmp/main
cp -R "$top/example" .

# README.md has these lines in a row, as an indented block.
expect_shown() {
  block=$(sed 's/^./    &/' | tr '\n' '~')
  [ -n "$block" ] && tr '\n' '~' < "$top/README.md" | grep -qF -- "$block" ||
    { echo "README.md doesn't show: $block"; exit 1; }
}

grep '^    tmp/main ' "$top/README.md" > commands
while read -r command; do
  code=0
  $command > printed || code=$?
  [ "$code" = 1 ]
  expect_shown < printed
done < commands

sed -n '/^2\.2 /,/still applies/p' tmp/policies/H-1002/policy.txt | expect_shown
expect_shown < tmp/policies/H-1002/limits.txt
expect_shown < tmp/renewed/H-1002/changes.txt

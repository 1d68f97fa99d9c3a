# Policy wording with amendments

A home insurance policy often arrives as a base contract and a stack of endorsements, which are
separate pages that add, replace or strike its clauses. This command folds them into one contract
that a homeowner can read straight through. Underwriters give it a library of wording and a table of
homes. For each home it applies the right endorsements, renumbers the clauses, repairs the references
and keeps only the definitions that are used. If it can't make a sound policy, it withholds that one
and says why.

## Issuing policies

Build the program, and run it on the example from the top of the project:

    stet build
    tmp/main example/library example/homes.csv tmp/policies

The arguments are the library's folder, the table of homes, and a new or empty folder to write. That
one has to be given by its own name, and not as `.` or `..` or by a link. One of the example's homes
has a conflict, so this prints:

    H-1004 is withheld: HE-220 and HE-410 both change clause 'jewelry', and neither overrides the other
    3 issued, 1 withheld

Each home gets a folder. H-1002 has a sump pump, so an endorsement adds cover for water backup and
strikes the exclusion of it. That moves the flood exclusion from 3.2 to 3.1, and the reference
follows it. Here is a piece of `tmp/policies/H-1002/policy.txt`:

    2.2    Other structures
           We cover other structures on the "premises" up to $48,500.

    2.3    Water backup
           We pay up to $10,000 for water that backs up through a sewer, a drain
           or a "sump". Clause 3.1 still applies.

The summary of its limits is in `tmp/policies/H-1002/limits.txt`:

    Home Policy (HP-100)
    Summary of limits for home H-1002

      Limit               Amount  Clause
      Dwelling          $485,000  2.1
      Other structures   $48,500  2.2
      Water backup       $10,000  2.3
      Belongings        $242,500  2.4
      Cash                  $200  2.4.1
      Jewelry            $18,250  2.4.2
      Living elsewhere   $97,000  2.5

Beside them, `trail.txt` gives each clause's form, file and line, and what it overrode. A withheld
home gets only `withheld.txt`, which says why.

The exit code is 0 if every policy was issued, 1 if any was withheld, 2 for a mistake in the
arguments or the inputs, and 3 if the output couldn't be written.

A policy begins by listing the endorsements that have a part in it: it prints a clause or a
definition of theirs, or a clause that they strike is struck out, whichever strike had priority.
One is marked `(in part)` if another overrode any of its wording, or kept something that it strikes.
Striking a clause that the policy never had, or changing a term that it doesn't use, counts neither
way. If none has a part, there's no list and no sentence above it. The trail gives every attached
endorsement, and why it's attached.

## The library

Every file in the folder is read, except hidden ones. Between them they have the facts, one base and
any number of endorsements. Indent with spaces, and end lines with LF or CR LF. A line that begins
with `#` is a comment.

    fact rebuild_cost: money
    fact sump_pump: yes or no

    base HP-100: Home Policy
      clause cover: What we cover
        | We cover the [dwelling] up to {limit Dwelling: rebuild_cost}, unless
        | clause {ref exclusions} excludes the loss.
      clause exclusions: What we do not cover
        clause backup: Water backup
          | Water that backs up through a drain.
        clause wear: Wear
          | Wear, rust or rot.
      term dwelling
        | The house that you live in.

    endorsement HE-210: Water Backup
      when sump_pump = yes and rebuild_cost >= $100,000
      strike clause backup
      add clause backup-cover after cover: Water backup
        | We pay up to {limit Water backup: 5% of rebuild_cost}.
        ? Clause {ref wear} still applies.

A **fact** is `text`, a `whole number`, `money`, `yes or no`, or `one of A, B, C`. A whole number
has no minus sign, in a condition or in a home's details.

**Wording** begins with `|`, and a `|` by itself starts a new paragraph. It can hold these marks:

| Mark | Prints |
|-|-|
| `[flood]` or `[floods\|flood]` | a defined term in double quotation marks. Its case doesn't matter |
| `{ref NAME}` | that clause's number in this policy |
| `{cite section 12}` | the words as they're typed. It's for a number in some other document, such as a law |
| `{limit LABEL: AMOUNT}` | the amount, which also goes in the summary |
| `{amount AMOUNT}` | a sum that isn't a limit, such as a deductible |
| `{fact NAME}` | one of the home's details, other than money |

Characters that can't be seen, such as a soft hyphen, don't count in matching or ordering terms. That
holds wherever one is added, replaced, struck or used, and at renewal. Terms still print as typed.

An AMOUNT is a sum such as `$1,500`, a money fact, or a share such as `7.5% of rebuild_cost`. The
library is refused if it has any of these, since each would get past the checks:
- an unmarked sum, as in `$500`, `€500`, "500 dollars", "five hundred dollars" or "USD 500";
- a scale after a limit, as in `{limit A: $1} million`;
- a typed clause number, as in "clause 4", "Section II", "paragraph (2.1)" or `{ref a} and 3`;
- double quotation marks.

A line of wording, in a clause or a definition, may begin with **`?`** in place of `|`. It needs a
`{ref …}`, and no mark may run into or out of it. Each such line is decided by itself:

| Of the clauses that it refers to, the policy has | Then |
|-|-|
| all | it reads as a `\|` line would |
| none, for whatever reason | it's left out, with no extra space or blank paragraph |
| only some | the policy is withheld |

Wherever a `?` line is next to another line of its paragraph, the earlier of the two has to end a
sentence: with `.`, `!` or `?`, followed by nothing but `)`, `'` or `’`. Otherwise the library is
refused at the `?` line, or at the earlier if both are `?` lines. An abbreviation's full stop passes,
so take care that a line which ends in "U.S." does end its sentence.

A line that's left out states no limit, uses no term and needs no detail. Leaving it out needs no
priority, and doesn't make an endorsement `(in part)`. The trail gives it under "Struck out", with
its clause or term, form, file and line. Notices compare what's left.

An **endorsement** has a title that doesn't end in "(in part)", in any case. It has a condition and
at least one change:

| Line | Meaning |
|-|-|
| `always`, or `when A and B` | the condition. Compare a fact with `=`, `!=`, `<`, `<=`, `>` or `>=` |
| `or when C` | another way to meet it |
| `overrides CODE, CODE` | priority over those endorsements, wherever both change a clause or a term |
| `add clause NAME after OTHER: HEADING` | a new clause, which may have subclauses. Also `before` and `inside` |
| `replace clause NAME: HEADING` | a new heading and wording, which needs a `\|` line with words that can be seen. Its subclauses stay |
| `strike clause NAME` | removes it, with its subclauses |
| `add term X`, `replace term X`, `strike term X` | the same for a definition |

A clause with no wording of its own is left out once none of its subclauses is left, which may empty
the clause above it too. That needs no priority. It counts as struck out for numbers, references and
the list of endorsements, and the trail gives it under "Struck out" with `nothing is left in it`.
That includes a clause whose only wording is `?` lines that are all left out. A definition like that
no longer defines its term.

## The homes

The table of homes is a CSV file with a `home` column and a column for each fact. A home's id names
its folder, and is letters and digits joined by `-` or `_`, up to 255 characters in all. A cell may
be blank if that home's policy doesn't need it.

A policy is withheld if:
- two of its endorsements change the same clause or term with no priority, or the priorities go
  round in a circle so that none wins;
- no clause is left in it;
- it refers to a clause, or uses a term, that it doesn't have;
- an endorsement's wording has nowhere to go, because the clause that it replaces or belongs inside
  isn't there;
- leaving out a `?` line leaves words that the library would be refused for, such as "dollars"
  right after "500 U.S.";
- it gives one limit two different amounts;
- a detail that isn't declared as `money` would print a sum, such as `$500`, or change a limit, as
  "million" would after one;
- it would print double quotation marks from a detail, which would pass for a defined term;
- one of its details is malformed, or is needed and blank.

## Renewals

To tell each homeowner what has changed, give last year's table with `--old-homes FILE`, last year's
library with `--old-library FOLDER`, or both. In the example, H-1002 has scheduled its jewelry since
last year:

    tmp/main example/library example/homes.csv tmp/renewed --old-homes example/old-homes.csv

This prints:

    H-1001 is unchanged
    H-1002 differs: limits 1, removed 0, changed 1, added 0, renumbered 0
    H-1003 is new
    H-1004 is withheld: HE-220 and HE-410 both change clause 'jewelry', and neither overrides the other
    H-1000 is not renewed
    3 issued, 1 withheld

Each home that has both an old policy and a new one also gets a notice of changes. Here is
`tmp/renewed/H-1002/changes.txt`:

    Home Policy (HP-100)
    Notice of changes for home H-1002


    Limits
      Limit    Old amount  New amount
      Jewelry      $1,500     $18,250  raised


    Changed

      old 2.4.2, new 2.4.2
        Was (old numbers): Jewelry
          We pay up to $1,500 for jewelry and watches.
        Now (new numbers): Scheduled jewelry
          We pay up to $18,250 for jewelry and watches, anywhere in the world.

The old policy is what the old inputs give. If only one of them is given, the current table or
library stands in for the other. Ids match in any case. The old inputs are read after the current
ones, and a mistake in them stops the run, with `old inputs: ` before its message.

The homes are reported in the table's order, and then come those that are only in the old table,
which are "not renewed" and get no folder. A home that the old inputs withhold "has no old policy",
which doesn't affect the exit code.

Clauses are matched by their names in the library, definitions by their terms, and limits by their
labels in any case. Only what's in the two policies counts, and the heading "Definitions" doesn't.
A notice says `Nothing has changed.`, or has those of these sections that aren't empty:

| Section | Has | Gives |
|-|-|-|
| Limits | each that's `raised`, `lowered`, `new` or `gone` | both amounts |
| Removed | what's only in the old policy | its number, heading and wording |
| Changed | what has another printed heading, words or paragraphs, or another parent | both numbers, and the heading and wording under `Was` and `Now`. Also where a clause moved, and which clauses use a definition, even through others |
| Added | what's only in the new policy | its number, heading and wording |
| Renumbered | what isn't changed, but has another number | both numbers, and the heading |

What's removed follows the old policy's order, and the rest the new one's, with the limits that are
gone after the others. Within wording, a reference is compared by the clause that it points to and a
limit by its label, whatever they print. Where lines break, and which form supplied the words, don't
matter. Numbers are marked, as in `old 2.3` and `new 2.2`. Wording is quoted with its own policy's
numbers, and each reference has its heading, as in `clause 2.2 (Flood)`.

## What to watch for

The program can't catch these, or treats them in a way that you might not expect.

- **An endorsement that applies in part can contradict the one that overrode it.** It loses only the
  clauses that both change, and its other changes still apply. So one clause may pay for water backup
  while another says that it's never covered, and the only sign is "(in part)" in the list.
- **A cap on a `?` line goes with the line.** If the line is left out, the policy keeps the cover and
  loses the cap, so put a limit that has to stay on a `|` line.
- **Replacing a term that the policy lacks withholds it,** as for a clause. That happens when the
  endorsement which adds the term isn't attached, even if nothing in the policy uses the term.
- **A damaged table may still be valid.** One that's cut short inside its last cell can turn $18,250
  into $182. A stray `"` that a later one closes joins the rows between them, so those homes are lost.
- **`#N/A` counts as text.** A spreadsheet's mark for a missing value isn't a blank, so a `text` fact
  prints it in the policy.
- **A choice can't hold a comma.** `one of $500, $1,000` is split into `$500`, `$1` and `000`, and
  isn't refused.
- **The last of a repeated option counts.** A second `--old-homes` replaces the first, with no warning.
- **A library file that links outside its folder stops the run,** with "access is denied". A link to
  the whole folder works.

### The limits of the search for unmarked numbers

The search for unmarked sums, scales and clause numbers is a guess. It goes by the words around a
number, so these get through, among others:
- a clause number that's set apart from a word like "clause" or from a reference, as in
  `Clauses {ref wear} (Wear) and 3.1` or "Clause '3.1'";
- a sum that's taken for a measure ("a USD 5,000 calendar year maximum"), or that has an unusual
  scale ("2MM USD", "1.5 mil dollars");
- a scale after a limit that's worded another way, as in `{limit A: $250} (in thousands)`,
  `{limit A: $1} mln` or `{limit A: $1} and a half million`;
- a limit that names no currency ("up to 500", "10% of the dwelling limit"), or names it in a way
  that isn't known ("500 yen", "CHF 500", "500 pounds", "500 Singapore dollars", "500 in dollars");
- a detail with a currency in the singular ("1 dollar"), since that may be a street;
- a reference with no word like "clause" ("see 2.1", "item 3"), or with no figure ("Section B",
  "section two", "the section above");
- a clause number in a home's details.

It can also stop harmless words. "In good condition 365 days a year" is refused as a clause's number,
and a printed detail such as "100 Dollars Corner Rd" withholds its home as a sum.

The marks themselves are trusted. Nothing checks that an `{amount …}` isn't a limit, that a
`{cite …}` is about another document, or that the words shown by `[floods|flood]` mean that term.

## What's proved, and what's tested

SPEC.md makes three promises.

1. **No policy refers to a deleted clause, or uses a marked term without its definition.** Every
   policy is checked for this, and it's proved that none is issued without passing. That covers each
   `{ref …}` and `[term]`. The number that a reference prints is only tested.
2. **Two endorsements that change the same clause need a declared priority, or the policy is
   withheld.** This is proved, and so is that the clause gets the words of the one with priority.
   Reading the endorsements from their files is only tested.
3. **Limits in the summary match the wording exactly.** It's proved that the list behind the summary
   has every `{limit …}` in the policy, with the same amount, and no other. Printing the two is only
   tested.

The first and the third rely on references and limits being marked. The search for those that aren't
is only tested, and has the gaps above. The rest of this section gives the details.

The proofs start from a library and a home that have been read, and stop at the contract and the
lists of endorsements, limits and differences that the documents are printed from. They don't rule
out a crash.

Proved of every issued policy:
- Just the endorsements whose conditions the home meets are attached, and a comparison with no answer
  is never guessed. Working out each comparison, and that a blank gives it no answer, are only tested.
- Its list of endorsements has every attached one that has a part in it, and no other. One is marked
  as in part just when the policy lost some of it to another.
- Any two of its endorsements that change the same clause or term have a priority that the library
  declares. If a clause is struck out, each strike of it counts as a change to its subclauses too.
- Each clause and definition has the heading and the words of the change that overrides the rest,
  filled in with this home's details. The trail is given that same change as its source.
- In each of its clauses and definitions, a `?` line is left out just when the policy has none of the
  clauses that it refers to, and every `|` line stays. What's left is in order, joined by one space or
  one paragraph break. The line takes with it any limit that it states, and any definition that
  nothing else needs.
- A clause whose strike wins isn't there, and nor is anything inside it. Any other clause of the base
  or of an attached endorsement is there just when it has wording or a subclause left. That clauses
  which only point to each other stay is only tested.
- A clause whose replacement wins is there, whichever `?` lines are left out. That its `|` line has
  words that can be seen is only tested.
- No clause is added but the section for the definitions. That it's never empty is only tested.
- Each definition is used by a clause, or by a chain of definitions that starts at one.
- Its numbers start at 1, and have no gap or repeat. That the clauses are in the right order, and
  that each is numbered under the right parent, is only tested.
- Each marked limit has the amount that the library gives it, with a percentage right to the
  nearest cent. The list behind the summary has every one, with its clause's number, and no other.

Proved of a withheld policy: it has a reason, and if that's a conflict or wording with nowhere to go,
the home's endorsements really have that fault. That the other reasons are given only when they apply
is only tested, so it isn't proved that a sound policy is issued.

Proved of the lists behind a notice, given the old contract and the new one:
- Each limit that's new, gone or has another amount is there once, with the amounts of the two
  summaries, and no other is. Their order, and the word for what happened, are only tested.
- Removed and Added have just what's in one policy and not the other.
- Changed has every clause that moved to another parent, and every clause or definition that starts
  or stops referring to a clause or stating a limit. Nothing is there just because numbers or limits'
  amounts changed. That it has every other change of heading, words or paragraphs, such as a new
  deductible, and nothing that reads the same, is only tested.
- Renumbered has just what has another number and isn't under Changed.
- Those four lists are each in their policy's order.

Checked on every policy, with a proof that none is issued without passing:
- Each `{ref …}` and marked term has its clause or definition in that policy.
- No marked limit has two amounts.
- It has at least one clause.

Checked on every library, since the proofs rely on it: no two clauses or terms have one name, no
form changes one twice, no change is filed under the wrong one, no term is inside a clause, each
clause comes before its subclauses, and each replacement of a clause has a `|` line.

Only tested:
- reading the inputs, which includes filing each change under its clause, placing added clauses,
  telling `?` lines and paragraphs apart, and refusing two forms with one code, or a `?` line that's
  malformed or only part of a sentence;
- that terms which differ only in case, or in what can't be seen, have one name;
- finding the sums, clause numbers and quotation marks that weren't marked, in the library, in a
  home's details and where a line is left out;
- printing the three documents, which includes the list of endorsements and its "(in part)", the
  number that a reference prints, how an amount or a detail is written, and the trail's lists of
  what was overridden, struck, emptied or left out;
- matching each home with its old policy, and that asking for notices alters no policy;
- printing the notice and the home's line, which includes where a clause moved and which clauses use a
  definition;
- that the output folder appears whole or not at all, despite a kill, a power cut or a second run.

A separate, slow model gives the three documents, or the kind of reason for withholding them, for
three homes on each of 10,000 random libraries, half of which may have `?` lines. The program has to
agree on all but the layout. The model also gives the notice for thousands of pairs of such policies.

The searches of a home's details, and of the words around a line that's left out, are compared with
slow searches of the whole clause, on thousands of random wordings. test/speed.sh times both.

## Finding your way in the code

Start with `issue` in src/policy.stet, which takes one home through each step.

| To see how | Read, in src/ |
|-|-|
| the inputs are read | library, outline, forms, markup, sentences, provisions, facts and homes |
| endorsements are chosen and ranked | conditions, amending and listing |
| `?` lines and empty clauses are left out | pointers and emptying |
| a contract is put together | wording, drafting, filling, numbering, contract and limits |
| unmarked numbers are found | unmarked |
| it's printed, or withheld | documents and withholding |
| a notice is made | renewal, differences and notice |
| the claims of `issue` are defined and proved | promises and proofs/ |

A module's tests are beside it. src/main.tests and src/command/ run the whole command on a simulated
machine, src/model.tests has the slow model, and the scripts in test/ run the built program. A change
has to pass `stet prove --thorough`, and then `stet test --thorough --scripts`.

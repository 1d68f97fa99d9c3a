# Notes

## Rules that must always hold
1. My policy never refers to a clause that isn't in it, and each reference gives the number that
   the clause has in my policy.
2. Every marked term in my policy is defined there, and nothing is defined that it doesn't use. No
   two of its terms differ only in what can't be seen.
3. If two of my endorsements change the same clause, I get the one with declared priority. If
   there's no such priority, my policy is withheld.
4. My summary shows every limit in my wording, to the cent, and no other.
5. I get just the endorsements whose conditions my home meets. A missing detail is never guessed.
6. My clauses are numbered with no gap or repeat, and the trail says where each one came from.
7. The output never holds a half-written policy, or any policy for a home that was withheld.
8. My policy lists just the endorsements that have a part in it, and marks one "(in part)" just when
   my policy lost some of it to another.
9. My policy has at least one clause, and each has wording or a subclause. Leaving out an empty
   heading costs me no wording but the `?` lines that point to it.
10. A `?` line is left out just when none of the clauses that it points to is in my policy. That
    never takes away a `|` line, half a sentence, or a clause that my endorsement replaced.
11. My notice gives every clause, definition and limit that differs from my old policy, with the
    amounts of my two summaries to the cent. It never calls one changed just because numbers moved.
12. Asking for notices never alters my policy, or whether it's issued.

## Other rules

### Reading the inputs
- A mistake in the library, a missing column, or a bad or repeated home id stops the whole run, and
  only the first is reported. Ids that differ only in case count as repeated.
- Each clause name and each term is added by just one form, so a term that several need goes in the
  base. Naming one that no form adds is a mistake in the library, even on a `?` line.
- A condition can't test a `text` fact, and can test a choice only with `=` or `!=`. A choice can't
  be tested if it holds " and ".
- Sums are in dollars and cents, and half a cent rounds up.
- A whole number may have a plus sign. -0 is refused like any other with a minus sign.
- In the table of homes, extra columns and blank rows are ignored, and a choice may be in any case.
- A cell that holds only characters that can't be seen, such as a zero-width space, is blank. They're
  left out of a limit's label too, and a clause or a term whose `|` lines hold only those has no `|` line.

### Priorities
- Priority doesn't pass along a chain. Every two endorsements that change a clause need their own
  declaration, even if they make the same change or a third overrides them both. A circle of
  priorities doesn't withhold a policy if another change to that clause overrides them all.
- Adding a clause counts as changing it, so an endorsement that amends it needs a priority. If one
  replaces it, the clause comes from that one, and doesn't get the first listed.
- Changing a subclause doesn't change the clause above it. Striking a clause does change every
  clause inside it, so wording that goes with it counts as overridden. If a replacement overrides
  the strike, the subclauses stay too.
- Striking a clause that the policy never had does nothing. A strike from further up still reaches
  whatever was added inside that clause.
- A conflict over a term withholds the policy even if the term goes unused.

### `?` lines
- Whether a line ends a sentence goes by what's typed, so one that ends in a mark, even
  `{cite the Act.}`, doesn't. Characters that can't be seen are passed over, and so is a line of them.
- A sentence may run over several paragraphs, as a list does, and a `?` line may be one of them.
- Clauses that have only `?` lines, and point to each other in a circle, all stay.
- Wording whose lines are all left out doesn't bring back the wording that it overrode. That may be a
  definition's replacement, or an added clause whose form overrides a replacement of it.

### Unmarked numbers
- Wording that runs into a limit or a reference, as in `{ref a}.2`, `2.{ref a}` or
  `{limit A: $1} 000`, is a mistake in the library. A separate figure may follow either one if it's
  plainly a measure, such as "30 days" or "5%".
- A typed number counts as a clause's after clause, section, paragraph, article, part, exclusion or
  condition, their plurals and "sub" forms, or cl, sec, sect, para, § or ¶, even in a heading.
- A sum in a citation is a mistake in the library.
- A printed detail that isn't `money` counts as a sum if it makes one, by itself or with the words
  around it: a number beside a currency's sign or code, or before "dollars", "cents" or "euros".
  "12 Dollar Street" doesn't count.
- A clause's details are judged in the order that it first prints them, each without the later ones,
  and the first to make a sum is blamed. So "30" after a limit counts, even if the next is "days".
- A detail is never altered to get a policy issued, since 6" isn't 6'. So a printed name such as
  Robert "Bob" Smith withholds it.

### The documents
- Endorsements are listed in the order of their codes, compared as text, and so are the clauses that
  they add at the same position. One that's added before or after a clause keeps that position in a
  policy which lacks the clause.
- Definitions are the last section, in alphabetical order. An accent only settles a tie, but ø, æ and
  other letters of their own come after z. A policy that uses no terms has no such section.
- A limit that's stated in several places is listed for each. Labels are compared whatever their case,
  but any other difference that can be seen, even a curly apostrophe, makes them two limits.
- The trail doesn't give the `?` lines of wording that's overridden, or of an unused definition. It
  only says what an emptied clause overrode if that had `?` lines.
- A strike of an emptied clause that lost on priority still counts as carried out, in the list of
  endorsements.
- Messages and the trail's "Struck out" give a term in lower case, without what can't be seen.
- Mending the reasons that a policy was withheld for may bring others to light.
- A run that's killed leaves its unfinished work beside the output, in `.partial-tree-of-NAME`, until
  the next run with that output.

### Notices
- Wording is compared character by character, even those that can't be seen. It doesn't matter
  whether the words were typed, cited or filled in from a detail.
- A top-level heading is printed in capitals, so changing only its case isn't a change. For a
  subclause or a definition it is. A definition whose term has only gained or lost a character that
  can't be seen is under Changed too. A notice quotes each heading as the library spells it.
- A marked term that prints the same doesn't change its clause, even with another definition behind it.
- Turning a limit into an `{amount …}`, or giving it another label, changes its clause.
- A clause has moved if its parent has another name in the library, even with the same heading. One
  that goes along with its parent hasn't moved.
- Referring to a clause that uses a definition doesn't count as using that definition.
- A limit's label is spelled as the new summary first does, or the old one if it's gone. Those that
  are gone follow the old summary's order.
- A home that's only in the old table is "not renewed" even if the old inputs would withhold it. Its
  id is spelled as in that table, and every other id as in the current one.
- A table that stands in for the old one needs a column for each of the old library's facts.

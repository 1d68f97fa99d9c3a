# Reviews

## 2027-01-08, after `?` lines

I read the code and its claims, and tried the built program on:
- 2,000 random libraries with `?` lines. A separate checker read the 14,946 printed policies for
  their lines, references, terms, summaries and trails, and checked the counts of 9,504 notices;
- 10,000 damaged copies of the example, none of which caused a panic;
- ordinary wording that resembles a sum or a clause number, malformed `?` lines and the largest sums;
- odd tables and file names, a table that's piped in or cut short, and links;
- two runs at once, a killed run, and an output folder that's filled during a run;
- 100,000 homes on the example, which took 18 s.

I found no fault in priorities, numbering, `?` lines, notices or writing the output.

### Bugs
All three are in the search for unmarked numbers, and none is among the gaps that README.md lists.
To see one, add its line to the end of `clause repairs` in example/library/base.txt, run the example,
and read H-1002's files. The right answer to each is to refuse the library, with exit code 2.

1. **A typed clause number gets through, so a policy refers to a struck clause.**

       | Clauses {ref wear} (Wear) and 3.1 (Water backup) still apply.

   SPEC.md says that no policy refers to a deleted clause, and README.md that `{ref a} and 3` is
   refused. H-1002 is issued with "Clauses 3.2 (Wear) and 3.1 (Water backup) still apply." Its
   water backup exclusion is struck, and its 3.1 is Flood. `| Clause '3.1' still applies.` is issued
   too, and those are the marks that the program advises when it refuses `Clause "3.1"`.

2. **A typed sum in US dollars gets through, so the summary lacks a limit.**

       | We pay a USD 5,000 calendar year maximum for mold.

   README.md says that "USD 500" is refused, and rule 4 that the summary shows every limit. H-1002 is
   issued with that sentence, and its limits.txt is unchanged. Without "calendar year" the library is
   refused. "2MM USD", "2 mn dollars" and "1.5 mil dollars" also get through, though "2M USD" doesn't.

3. **A scale after a limit gets through, so the summary has another amount than the wording.**

       | Up to {limit Repairs: $250} (in thousands).

   README.md says that a scale after a limit is refused, and SPEC.md that the summary matches the
   wording exactly. The policy says "$250 (in thousands)", and the summary $250. Likewise,
   `{limit Repairs: $1} mln` and `{limit Repairs: $1} and a half million` are both $1 there.

### For the owner to decide
I saw each of these. They're deliberate or arguable, but could hurt someone.

1. **A replacement that has only `?` lines can take away the cover itself.** This is the first open
   question in NOTES.md. Add this to the example:

       endorsement HE-500: Wider Dwelling
         always
         replace clause structures: Other structures
           ? We pay up to {limit Other structures: 20% of rebuild_cost}, unless clause {ref backup} applies.

   H-1002 is issued with no cover for other structures, not even the base's $48,500, and lists
   "Wider Dwelling" as written into its wording. Only the trail shows the loss. The ticket says that
   the clause keeps its heading and number. Should this withhold the policy, or be refused?
2. **A cap on a `?` line goes with the line.** With `? We pay at most {limit Repairs: $9,000}, and
   clause {ref backup} still applies.`, H-1002 keeps the cover and loses the cap.
3. **A sentence that's wrapped over two lines can be cut in half.** `? Clauses {ref backup} and`,
   followed by `? {ref wear} still apply.`, is issued as "3.2 still apply."
4. **Harmless words can withhold a policy.** This is the second open question. With a `?` line
   between "This is for homes built after 1950." and "Dollar limits are in your summary.", a home
   that loses the line is withheld for a sum of money. "Keep it in good condition 365 days a year"
   has the whole library refused for a clause number. Neither message quotes the words at fault.
5. **A damaged table can be issued without warning.** One that's cut off inside H-1002's last cell
   gives a jewelry limit of $182, not $18,250. A stray `"` that opens a cell, with another that ends
   the same column two rows down, drops two homes and prints their rows in the first one's policy.
   Both are valid CSV.
6. **A blank in the old table can cost a home its notice.** With H-1001's old `roof_age` blank, the
   run says `H-1001 has no old policy`, with no reason and no effect on the exit code.
7. **A curly apostrophe hides a contradiction.** "Owner's tools" at $5 and "Owner’s tools" at $9
   are issued as two limits.
8. **A library file that's a link to somewhere outside the folder stops the run**, with "access is
   denied". README.md says that every file is read. A link to the whole folder works.

The gaps that the owner has already accepted are as README.md gives them: "up to 500", "CHF 500",
"see 3.1", and a misused `{amount …}`, `{cite …}` or `[mold|flood]` are all issued.

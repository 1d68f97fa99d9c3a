# Reviews

## 2027-01-08, after `?` lines

I read the code and its claims, and tried the built program on:
- 2,000 random libraries with `?` lines. A separate checker read the 14,946 printed policies for
  their lines, references, terms, summaries and trails, and checked the counts of 9,504 notices;
- 10,000 damaged copies of the example, none of which caused a panic;
- ordinary wording that resembles a sum or a clause number, malformed `?` lines and the largest sums;
- odd tables and file names, a table that's piped in or cut short, and links;
- two runs at once, a killed run, and an output folder that's filled during a run;
- 100,000 homes on the example, which took 18 s.

I found no fault in priorities, numbering, `?` lines, notices or writing the output.

### Bugs
All three are in the search for unmarked numbers, and none is among the gaps that README.md lists.
To see one, add its line to the end of `clause repairs` in example/library/base.txt, run the example,
and read H-1002's files. The right answer to each is to refuse the library, with exit code 2.

1. **A typed clause number gets through, so a policy refers to a struck clause.**

       | Clauses {ref wear} (Wear) and 3.1 (Water backup) still apply.

   SPEC.md says that no policy refers to a deleted clause, and README.md that `{ref a} and 3` is
   refused. H-1002 is issued with "Clauses 3.2 (Wear) and 3.1 (Water backup) still apply." Its
   water backup exclusion is struck, and its 3.1 is Flood. `| Clause '3.1' still applies.` is issued
   too, and those are the marks that the program advises when it refuses `Clause "3.1"`.

2. **A typed sum in US dollars gets through, so the summary lacks a limit.**

       | We pay a USD 5,000 calendar year maximum for mold.

   README.md says that "USD 500" is refused, and rule 4 that the summary shows every limit. H-1002 is
   issued with that sentence, and its limits.txt is unchanged. Without "calendar year" the library is
   refused. "2MM USD", "2 mn dollars" and "1.5 mil dollars" also get through, though "2M USD" doesn't.

3. **A scale after a limit gets through, so the summary has another amount than the wording.**

       | Up to {limit Repairs: $250} (in thousands).

   README.md says that a scale after a limit is refused, and SPEC.md that the summary matches the
   wording exactly. The policy says "$250 (in thousands)", and the summary $250. Likewise,
   `{limit Repairs: $1} mln` and `{limit Repairs: $1} and a half million` are both $1 there.

### For the owner to decide
I saw each of these. They're deliberate or arguable, but could hurt someone.

1. **A replacement that has only `?` lines can take away the cover itself.** This is the first open
   question in NOTES.md. Add this to the example:

       endorsement HE-500: Wider Dwelling
         always
         replace clause structures: Other structures
           ? We pay up to {limit Other structures: 20% of rebuild_cost}, unless clause {ref backup} applies.

   H-1002 is issued with no cover for other structures, not even the base's $48,500, and lists
   "Wider Dwelling" as written into its wording. Only the trail shows the loss. The ticket says that
   the clause keeps its heading and number. Should this withhold the policy, or be refused?
2. **A cap on a `?` line goes with the line.** With `? We pay at most {limit Repairs: $9,000}, and
   clause {ref backup} still applies.`, H-1002 keeps the cover and loses the cap.
3. **A sentence that's wrapped over two lines can be cut in half.** `? Clauses {ref backup} and`,
   followed by `? {ref wear} still apply.`, is issued as "3.2 still apply."
4. **Harmless words can withhold a policy.** This is the second open question. With a `?` line
   between "This is for homes built after 1950." and "Dollar limits are in your summary.", a home
   that loses the line is withheld for a sum of money. "Keep it in good condition 365 days a year"
   has the whole library refused for a clause number. Neither message quotes the words at fault.
5. **A damaged table can be issued without warning.** One that's cut off inside H-1002's last cell
   gives a jewelry limit of $182, not $18,250. A stray `"` that opens a cell, with another that ends
   the same column two rows down, drops two homes and prints their rows in the first one's policy.
   Both are valid CSV.
6. **A blank in the old table can cost a home its notice.** With H-1001's old `roof_age` blank, the
   run says `H-1001 has no old policy`, with no reason and no effect on the exit code.
7. **A curly apostrophe hides a contradiction.** "Owner's tools" at $5 and "Owner’s tools" at $9
   are issued as two limits.
8. **A library file that's a link to somewhere outside the folder stops the run**, with "access is
   denied". README.md says that every file is read. A link to the whole folder works.

The gaps that the owner has already accepted are as README.md gives them: "up to 500", "CHF 500",
"see 3.1", and a misused `{amount …}`, `{cite …}` or `[mold|flood]` are all issued.

## 2027-01-08, a second review of the same code

I read the code, and tried the built program where the review above didn't:
- 1,000 random libraries, each also rewrapped, indented differently and shuffled among CR LF files,
  with the table's rows and columns reversed. No policy, summary, notice or reason changed;
- the parents and the places of added clauses in those 4,555 policies, the `Was` and `Now` wording of
  3,016 notices against the printed policies, and their counts with old and new swapped;
- strikes, replacements, additions and emptied headings that meet, and terms that look alike;
- slips in conditions and choices, cells as spreadsheets export them, and other encodings;
- odd and repeated arguments, a private output folder, and a write that fails partway;
- the time that other shapes of library take, such as a chain of 100,000 added clauses, 2,000 levels
  of subclauses, 500 endorsements on one clause, and the two below.

I found no wrong amount, clause number, priority or notice.

### Bugs
1. **A clause that prints many details takes minutes where seconds would do.** A declarations page
   is such a clause. This one has 40 details, for 20,000 homes:

       mkdir lib
       { seq -f 'fact f%g: text' 40; printf 'base B: Home\n  clause d: Declarations\n'
         seq -f '    | In your application, you gave this detail of your home as {fact f%g}.' 40
       } > lib/a.txt
       { echo "home,$(seq -s, -f f%g 40)"
         seq -f "h%g$(printf ',Brick veneer%.0s' $(seq 40))" 20000
       } > homes.csv

   It should take about 9 s, as the same sentences do when each has a subclause of its own. It took
   138 s. Twice as many details take four times as long: for 1,000 homes, a like clause with 20, 40
   and 80 took 2 s, 7.5 s and 29 s.

2. **Leaving out `?` lines takes minutes where keeping them takes seconds.** This is a wording of
   10,000 words, whose 50 clauses each end in a pointer. Use the same homes.csv.

       mkdir pointers
       { printf 'base B: Home\n  clause z: Flood\n    | No floods.\n'
         for c in $(seq 50); do
           echo "  clause c$c: Cover"
           yes '    | We cover direct physical loss to the property described here.' | head -20
           echo '    ? Clause {ref z} still applies.'
         done
       } > pointers/a.txt
       printf 'endorsement E: Flood\n  always\n  strike clause z\n' > pointers/b.txt

   It should take about 12 s, as it does without b.txt, since the policies only get shorter. It took
   162 s, though every home has the same wording.

3. **A character that can't be seen gives one term two definitions.** Add this to the example, with
   a soft hyphen (U+00AD) for each `~`, as text pasted from a typeset form may have:

       endorsement HE-500: Sheds
         always
         replace clause repairs: Repairs
           | We repair the [dwel~ling].
         add term dwel~ling
           | The house and its sheds.

   The library should be refused, as it is without the soft hyphens, since NOTES.md says that each
   term is added by just one form. H-1002 is issued with 5.3 "dwelling" and 5.4 "dwelling", which
   disagree, and a reader can't tell which a clause means. Likewise, "ant" with a zero-width space
   before it is defined after "zoo", though NOTES.md says that the order is alphabetical.

The first review's bugs are still there. Its first also lets through "The following clauses still
apply: 3.1 and 3.2", "Clauses {ref a} above and 3.1 below" and "Clause {ref a}, but not 3.1".

### For the owner to decide
I saw each of these. They're deliberate or arguable, but could hurt someone.

1. **A declared priority can leave a policy that contradicts itself.** NOTES.md says that an
   endorsement which loses one clause keeps its other changes. Add this to the example:

       endorsement HE-500: No Backup
         always
         overrides HE-210
         replace clause backup: Water backup
           | We never pay for water that backs up.

   H-1002's 2.3 pays $10,000 for water backup, as its summary says, and its 3.1 never pays for it.
   The only sign is "(in part)" after HE-210. Should a form be able to apply whole or not at all?
2. **A choice with a comma is split, and isn't refused.** `one of $500, $1,000, $2,500` declares five
   choices, among them `000` and `500`. A home with `$1,000` is withheld. Worse, one with `500` is
   issued without warning, and without an endorsement that has `when c = $500`.
3. **A second `--old-homes` drops the first without warning.** A home that's only in the first table
   "is new" and gets no notice, and the exit code is 0.
4. **A spreadsheet's mark for a missing value counts as text.** With `#N/A` for H-1002's `insured`,
   its policy is issued, and says `We insure #N/A ("you")`. `NULL` is printed too.
5. **Replacing a term withholds homes that never use it.** Give the example an `always` endorsement
   that overrides HE-210 and only replaces the term `sump`. H-1001 and H-1003 have no sump, and are
   withheld. README.md gives that reason only for a clause.
6. **The trail can hide why an endorsement is "(in part)".** E1 adds a heading with one subclause,
   which E3 strikes. E2 gives the heading a limit, but E1 overrides E2. If E2 has another change, it's
   listed as in part, yet the trail says only `nothing is left in it`. NOTES.md allows this.
7. **A reference code or an address can pass for a sum.** A printed detail of `5e1cad42-0000`, or of
   `100 Dollars Corner Rd`, withholds its home, and neither can be reworded.
8. **A base with its own clause headed "Definitions" gets two sections of that name.**

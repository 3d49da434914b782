# wordplay

wordplay is a command for setters of cryptic crosswords. You give it your word lists and the answers
to a grid, and it lists ways to build each answer from other words, by joining them, reversing them
and putting one inside another.

## Running it

Build it, and then try two answers with the small lists in demo/:

    $ stet build -o tmp/wordplay
    $ tmp/wordplay -w demo/words.txt -a demo/abbreviations.txt -n 3 reward planet
    REWARD
      REWARD    DRAWER reversed
      RE(WAR)D  RED around WAR
      RE+WARD   RE [about] + WARD
    PLANET
      PLAN+ET    PLAN + ET [alien]
      PLANE+T    PLANE + T [time]
      P(L+AN)ET  PET around (L [left, learner] + AN)

Each line below an answer is a *construction*, and the words and abbreviations in it are its
*pieces*. The left column shows where the answer is split: a `+` comes between pieces that are side
by side, and round brackets go around what's inside another piece. The right column is the recipe.
It names the pieces as your lists have them, says what's done to each, and gives an abbreviation's
meanings in square brackets.

The best constructions come first. Fewer pieces are better, and then a higher total score, which
says how familiar the pieces are. Ties go to a construction with no shortened piece (see below),
then to fewer reversals, and then to earlier entries, by the sum of their positions in the lists.

For a whole grid, give one answer on each line of standard input:

    $ tmp/wordplay -w demo/words.txt -a demo/abbreviations.txt -n 2 < demo/answers.txt
    PATIENT
      PA(TIE)NT    PANT around TIE
      PA(T(I)EN)T  TAP reversed around (TEN around I)
    ABROAD
      AB+ROAD  AB [sailor] + ROAD
      A+BROAD  A + BROAD
    ...

| Option | What it does |
|-|-|
| `-w`, `--words FILE` | It names a word list. At least one is needed. |
| `-a`, `--abbreviations FILE` | It names a list of abbreviations. |
| `-n`, `--top N` | It sets how many constructions to list for each answer. The default is 10. |
| `-p`, `--max-pieces N` | It leaves out constructions with more pieces than this. |
| `-s`, `--shorten` | It lets one piece be a word that has lost a letter. |

### Your lists

A word list has lines such as `pant` or `pant;40`, and a list of abbreviations has lines such as
`AB=sailor` or `AB=sailor;80`. The number after `;` scores familiarity from 0 to 100, and is 50 if
it's left out. Case, accents, spaces and the marks `-'".,!?` are ignored in entries and answers, and
so are blank lines and lines that begin with `#`.

You may give several lists, each with its own option, as in `-w common.txt -w extra.txt`. With
`-w *.txt`, the names after the first are taken as answers.

### Enumerations

An answer may end with its enumeration, as an argument or on standard input. The same letters get
each heading that they were given, over one list of constructions:

    $ tmp/wordplay -w demo/words.txt -n 1 'patient (7)' 'now here (3,4)' 'nowhere (7)'
    PATIENT (7)
      PA(TIE)NT  PANT around TIE
    NOWHERE (3,4)
    NOWHERE (7)
      NOW+HERE  NOW + HERE

### Shortened words

With `--shorten`, one word in a construction may lose a letter:

    $ tmp/wordplay -w demo/words.txt -a demo/abbreviations.txt -s -n 3 lament
    LAMENT
      LA(MEN)T  LATE endless around MEN
      LAME+NT   LAME + NOT heartless
      LAME+NT   LAME + NT [books]

A shortened word is `headless` (CRANK gives RANK), `endless` (PLANT gives PLAN, but a last S stays)
or `heartless` (MEANT gives MENT, for an odd number of letters). It has to be in a word list, have
three letters or more, and not be the answer. It keeps its score and position, and may then be
reversed or nested like any piece. For any letters, only the best shortened piece is offered, and
only if it scores higher than each whole entry that gives them. Constructions with and without one
are in the same list, so `--top` and `--max-pieces` apply to them together.

## What's proved, and what's only tested

A *proved* rule holds for every input. If a rule is *checked on every run*, the program stops with
an error rather than break it. A rule that's *only tested* has held for the inputs that the tests
try.

- **Each piece is real.** It's proved that every piece has exactly the answer's letters at its
  place, and comes from a stored entry that isn't the answer. A shortened piece is proved to have
  lost just the letter that its label names.
- **The pieces spell the whole answer.** This is checked on every run, and so is the rule that at
  most one of them is shortened.
- **No breakdown is listed twice, and better ones come first.** This is proved for the way that
  answers of up to 15 letters are usually searched. It's checked on every run for all others, and
  whenever you use `--shorten`. The order of exact ties is only tested, and so is that of
  constructions with very many reversals.
- **Nothing better is left out.** As a whole this is only tested, though some steps are proved.
- **Each enumeration that's shown adds up to its answer.** This is checked on every run. It's only
  tested that each one that you give is read rightly, and is printed above its own answer.
- **Nothing is listed from a list that was written to while the input was being read.** It's proved
  that the check for this has passed before anything is listed. It's only tested that the check
  notices each write, and there are limits to what it can see (see "Lists that change" below).
- **No symbol, such as ™, becomes letters.** This is only tested, though with every one in Unicode.

The proofs start from the entries and answers as they were stored, and stop before a construction is
printed. So for all of those rules, these jobs are only tested:
- Reading the lists and the answers, and turning their text into letters and scores.
- Making one piece of the entries with the same letters, with their best score.
- Reporting each answer once, even if it's given twice.
- Printing the constructions, and keeping to `--max-pieces` and `--top`.

"The proofs in detail", at the end of this page, says more for programmers.

## Speed and memory

These runs were measured together on one machine with four cores, with 600,000 made-up words and
2,000 abbreviations. bench/make_load.py writes those lists, the grid and the bank. Each time is the
middle one of at least five.

| Answers | Without `--shorten` | With `--shorten` |
|-|-|-|
| A grid of 32 | 8 ms, 4 MB | 0.09 s, 39 MB |
| A bank of 300,000 | 0.55 s, 33 MB | 14 s, 53 MB |
| That bank, with an enumeration on every answer | 0.77 s, 99 MB | 15 s, 114 MB |
| One of 500 letters | 1.1 s, 76 MB | 3.8 s, 129 MB |

An answer's length has no limit, but memory grows with its square, and time with its cube. Time also
grows with the number of different sizes that long entries have. `--top` has no limit either, but a
very large one takes much memory: `-n 1000000` took 7 GB for the grid.

## Mistakes and unusual input

The exit code is 2 for bad input, 3 if the output couldn't be written, and 141 if what was reading
it stopped, as `head` does. NOTES.md has the finer rules that this page leaves out.

**Other characters.** An entry that has more than A to Z and what's ignored, such as `4x4`, is
skipped with a warning, and such an answer is refused. Ligatures, full-width letters and Roman
numerals such as Ⅷ are spelled out. Nothing that Unicode classes as a symbol is, so `velcro™` is
skipped or refused, as `velcro®` is.

**Abbreviations.** Each needs its own line. A comma before the first `=`, as in `N, S=pole`, is bad
input.

**Enumerations.** An enumeration is round brackets around numbers, with a comma or a plain hyphen
between each two, as in `(7)`, `(2,3)` or `(3,4-4)`. A number is 1 or more, with no leading zero,
and spaces may come around it or the brackets. Any space that's ignored among letters will do, such
as a no-break or a thin one. The numbers have to add up to the answer's letters as the grid holds
them, so `Cæsar (6)` is right. A wrong total is bad input, and so is any other use of brackets in an
answer. Entries in the lists don't take enumerations, so `tie (3)` is skipped.

**Line endings.** In the lists and on standard input, a line ends with a line feed (LF), or a
carriage return and a line feed (CR LF). The last line needs neither. A carriage return by itself
doesn't end a line, so an old Mac file is all one line. A line that begins with `#` isn't a comment
if anything but white space comes after a carriage return in it. It's then skipped with a warning or
refused, like any other line that can't be read.

**Lists that change.** If a list is written to between the run's opening it and its having read all
of the lists and answers, nothing is listed, the exit code is 2, and the message says which list
changed. The same goes for one that's deleted or renamed over, or whose permissions, owner or links
change. A pipe is read to its end.

A change is seen by the file's size and times. So **a save that stands still for all of that time
can't be told from a finished list,** and is used as far as it has got. A write that keeps the size
is missed too if the disk gives it no new time, as can happen just after an earlier write.

## For programmers

### How it works

Prefix hashes give the hash of any slice of the answer, or any pair of slices, in both directions
and with no copying (src/hashing.stet). Those are looked up in a flat table for each size of entry
(src/dictionary.stet), behind a filter that turns away most of them, and each hit is confirmed by
its letters. Strings of up to four letters each have a hash of their own (src/tabled_pieces.stet).

- **Reading** starts in src/input.stet. The lists are read in parts on all cores
  (src/list_files.stet), and their usual lines with vectors (src/plain_lines.stet). If there are
  few answers, a *sieve* drops the entries that none could use as they're read (src/sieve.stet).
- **The gang search** takes answers of up to 15 letters, sixteen at a time, one in each *lane* of
  the vectors (src/batch.stet). It narrows each to a *shortlist* of pieces (src/gang_chart.stet),
  and builds and sorts the constructions of those (src/shortlist.stet).
- **The long search** takes longer answers, and any with too many good constructions for a
  shortlist. It makes a chart of the best cost of every span (src/chart.stet), and draws
  constructions from it best first (src/search.stet). It's 10 to 20 times slower. It's often used
  with `--top` above 20, and always above 32.
- **With `--shorten`,** each size of entry has a second table, of the ways to shorten its words,
  best first (src/shortening.stet, src/dictionary.stet). Every answer gets the long search, which
  ranks constructions with a shortened piece apart from those with none, and merges the two. The
  sieve only drops entries for being too long.

### The tests

`stet test --scripts` runs the tests, and `stet prove` proves the claims. A module's own tests are
beside it. Those in src/end_to_end/ run the whole command, including the examples on this page.

The tests compare the whole output with a plain version (src/plain.tests), on answers of up to 16
letters, with any scores, with abbreviations, and with and without the sieve and `--shorten`. They
also compare the two searches. The scripts in test/ run the built program:
- test/large.py checks each line of a full-size run, with and without `--shorten`. It checks 50 of
  the answers against a search of its own (with `--shorten`, those of the 50 that have up to 12
  letters), and that enumerations change only the headings of a bank of 300,000.
- test/growth.py checks that a long entry, a word on every line, an abbreviation with many meanings
  or an answer with many enumerations doesn't slow a run.
- test/changes.py writes to real lists during a run, and test/run.sh checks pipes and exit codes.

### The proofs in detail

`stet prove --list-claims` has the exact terms.

**Pieces.** The proof that a piece has the answer's letters holds even if hashes collide. It's also
proved that a shortened entry has three letters or more, that an endless word never loses an S, and
that a heartless one has a true middle. For the gang search, the check that the pieces spell the
answer is itself proved right (src/lane_check.stet). It's only tested that a shortened word is from
a word list, and that nothing is shortened without `--shorten`.

**Repeats and order.**
- It's proved that a palindrome or a single letter is never reversed, which would be a repeat.
- For the gang search, it's proved that no two constructions have the same pieces in the same
  arrangement, and that they're in order of rank. The rank is packed into one number, and it's only
  tested that this has room for the most reversals that an answer can have. For the long search, the
  same two things are checked on every run.
- It's proved that at any one place in the answer, at most one shortened piece is offered, and that
  it scores higher than the whole pieces that were found there. It's only tested that it's the best
  one for its letters, wherever they are.

**Nothing better is left out.** Some of the steps that throw things away are proved, each by itself.
- It's proved that the sieve passes every word that fits in any answer, forward or reversed, whole
  or opened. With `--shorten`, it passes every word that's at most one letter longer than an answer.
  It's only tested that the lists are fed to it rightly.
- The gang search sets a cutoff, and drops the places in the answer that only worse constructions
  use. It's proved that it considers every place, and keeps those of each construction within the
  cutoff, provided that the lookups found the best piece at each.
- That cutoff has to let through every construction that's as good as the last one listed, or every
  allowed one if the list isn't full. This is checked on every run, by a check that's proved right.
- It's proved that of the constructions that the gang search builds, it drops only repeats, and
  those that are no better than any in a full list.
- It's only tested that the lookups miss no entry, that the gang search builds every construction
  within its cutoff, and that the long search misses nothing.

**Enumerations.** It's proved that the sum of the numbers is exact, however large they are, and that
no heading is stored without the check of that sum. It's proved that storing a heading loses no
other, and that the headings written for some letters are just those that were stored for them, or
the letters alone if none were (src/headings.stet). It's only tested that each enumeration is stored
with its own answer's letters.

**Lists that change.** It's proved that the check comes after the answers and the lists' lines were
read. It's only tested that it covers every list (src/watch.stet).

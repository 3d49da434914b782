# wordplay

Finds ways to build a crossword answer from joined, reversed and nested words, for setters of
cryptic crosswords.

    $ stet build -o tmp/wordplay
    $ tmp/wordplay -w demo/words.txt -a demo/abbreviations.txt -n 3 reward planet
    REWARD
      REWARD    DRAWER reversed
      RE(WAR)D  RED around WAR
      RE+WARD   RE [about] + WARD
    PLANET
      PLAN+ET    PLAN + ET [alien]
      PLANE+T    PLANE + T [time]
      P(L+AN)ET  PET around (L [left, learner] + AN)

For a whole grid, give one answer on each line of standard input:

    $ tmp/wordplay -w demo/words.txt -a demo/abbreviations.txt -p 3 < demo/answers.txt
    PATIENT
      PA(TIE)NT    PANT around TIE
      PA(T(I)EN)T  TAP reversed around (TEN around I)
    ...

An answer may end with its enumeration, as an argument or on standard input. The same letters get
each heading that they were given, over one list of constructions:

    $ tmp/wordplay -w demo/words.txt -n 1 'patient (7)' 'now here (3,4)' 'nowhere (7)'
    PATIENT (7)
      PA(TIE)NT  PANT around TIE
    NOWHERE (3,4)
    NOWHERE (7)
      NOW+HERE  NOW + HERE

With `--shorten`, one word in a construction may lose a letter:

    $ tmp/wordplay -w demo/words.txt -a demo/abbreviations.txt -s -n 3 lament
    LAMENT
      LA(MEN)T  LATE endless around MEN
      LAME+NT   LAME + NOT heartless
      LAME+NT   LAME + NT [books]

| Option | |
|-|-|
| `-w`, `--words FILE` | A word list, with lines such as `pant` or `pant;40`. It may be repeated. |
| `-a`, `--abbreviations FILE` | A list with lines such as `AB=sailor` or `AB=sailor;80`. It may be repeated. |
| `-n`, `--top N` | How many constructions to list for each answer. The default is 10. |
| `-p`, `--max-pieces N` | Leave out constructions with more pieces than this. |
| `-s`, `--shorten` | Let one piece be a word that has lost a letter. |

Each list needs its own option, as in `-w common.txt -w extra.txt`. With `-w *.txt`, the names after
the first are taken as answers. `--top` has no limit, but a very large one takes much memory:
`-n 1000000` took 7 GB for a grid of 32 answers.

The number after `;` scores familiarity from 0 to 100, and is 50 if it's left out. Fewer pieces come
first, and then a higher total score. Ties go to a construction with no shortened piece, then to
fewer reversals, and then to earlier entries, by the sum of their positions in the lists.

A shortened word is `headless` (CRANK gives RANK), `endless` (PLANT gives PLAN, but a last S stays)
or `heartless` (MEANT gives MENT, for an odd number of letters). It has to be in a word list, have
three letters or more, and not be the answer. It keeps its score and position, and may then be
reversed or nested like any piece. For any letters, only the best shortened piece is offered, and
only if it scores higher than each whole entry that gives them. NOTES.md has the exact rule.

Case, accents, spaces and the marks `-'".,!?` are ignored, as are blank lines and lines that begin
with `#`. An entry that still isn't all A to Z, such as `4x4`, is skipped with a warning, and such
an answer is refused. The exit code is 2 for bad input, 3 if the output couldn't be written, and 141
if what was reading it stopped, as `head` does.

Ligatures, full-width letters and Roman numerals such as Ⅷ are spelled out. Nothing that Unicode
classes as a symbol is, so `velcro™` is skipped or refused, as `velcro®` is.

Each abbreviation needs its own line. A comma before the first `=`, as in `N, S=pole`, is bad input.

An enumeration is round brackets around numbers, with a comma or a plain hyphen between each two, as
in `(7)`, `(2,3)` or `(3,4-4)`. A number is 1 or more, with no leading zero, and spaces may come
around it or the brackets. Any space that's ignored among letters will do, such as a no-break or a
thin one. The numbers have to add up to the answer's letters as the grid holds them, so `Cæsar (6)`
is right. A wrong total is bad input, and so is any other use of brackets in an answer. Entries in
the lists don't take enumerations.

In the lists and on standard input, a line ends with a line feed (LF), or a carriage return and a
line feed (CR LF). The last line needs neither. A carriage return by itself doesn't end a line, so
an old Mac file is all one line. A line that begins with `#` isn't a comment if anything but white
space comes after a carriage return in it. It's then skipped with a warning or refused, like any
other line that can't be read.

If a list is written to between the run's opening it and its having read all of the lists and
answers, nothing is listed, the exit code is 2, and the message says which list changed. The same
goes for one that's deleted or renamed over, or whose permissions, owner or links change. A pipe is
read to its end.

A change is seen by the file's size and times. So **a save that stands still for all of that time
can't be told from a finished list,** and is used as far as it has got. A write that keeps the size
is missed too if the disk gives it no new time, as can happen just after an earlier write.

## How it works

Prefix hashes give the hash of any slice of the answer, or any pair of slices, in both directions
and with no copying (src/hashing.stet). Those are looked up in a flat table for each size of entry
(src/dictionary.stet), behind a filter that turns away most of them, and each hit is confirmed by
its letters. Strings of up to four letters each have a hash of their own (src/tabled_pieces.stet).

- **Reading.** The lists are read in parts on all cores (src/list_files.stet), and their usual lines
  with vectors (src/plain_lines.stet). For a few answers, entries that none could use are dropped as
  they're read (src/sieve.stet).
- **Answers of up to 15 letters** are searched sixteen at a time, one in each lane of the vectors
  (src/batch.stet). That narrows each to a few pieces (src/gang_chart.stet), and the constructions
  of those are built and sorted (src/shortlist.stet).
- **Longer answers,** and any with too many constructions for that, get a chart of the best cost of
  every span (src/chart.stet), and constructions are drawn from it best first (src/search.stet).
  It's 10 to 20 times slower. It's often used with `--top` above 20, and always above 32.
- **With `--shorten`,** each size of entry has a second table, of the ways to shorten its words,
  best first (src/shortening.stet, src/dictionary.stet). Every answer gets the search for longer
  answers, which ranks constructions with a shortened piece apart from those with none, and merges
  the two. Entries are only dropped for being too long.

With 600,000 made-up entries and 2,000 abbreviations, on four cores, a grid of 32 answers took
2.5 ms and 4 MB, and a bank of 300,000 answers took 0.22 s and 31 MB. bench/make_load.py writes
those files. An answer's length has no limit, but memory grows with its square, and time with
its cube: 500 letters took 0.5 s and 68 MB. Time also grows with the number of different sizes that long entries have.
With `--shorten`, on a machine where that bank took 0.55 s without it, the grid took 0.07 s and
39 MB, the bank 13 s and 51 MB, and 500 letters 2.7 s and 107 MB. An enumeration on every answer
took the bank from 0.32 s and 32 MB to 0.43 s and 98 MB.

## What's proved, checked and tested

There are two searches. The *short* one takes answers of up to 15 letters. The *long* one takes
longer answers, those with too many good constructions, and every answer if you use `--shorten` or a
`--top` above 32. "Checked on every run" means that the program stops with an error if the
check fails. `stet prove --list-claims` has the proofs' exact terms.

The proofs start from the entries and answers as they were stored, and stop before a construction is
printed. So for all of the rules below, these jobs are only tested:
- Reading the lists and the answers, and turning their text into letters and scores.
- Making one piece of the entries with the same letters, with their best score.
- Reporting each answer once, even if it's given twice.
- Printing the constructions, and keeping to `--max-pieces` and `--top`.

**A construction spells the answer from entries, and none of those is the answer.**
- Proved: every piece has exactly the answer's letters at its place, even if hashes collide, and
  comes from an entry that isn't the answer.
- Proved: a piece is a whole entry, or one of three letters or more that has lost just the letter
  that its label names. An endless word never loses an S, and a heartless one has a true middle.
- Checked on every run: the pieces fit together to spell the whole answer, and at most one is
  shortened. For the short search, that check is itself proved right (src/lane_check.stet).
- Only tested: that a shortened word is from a word list, and that nothing is shortened without
  `--shorten`.

**No breakdown is listed twice, and better ones come first.**
- Proved: a palindrome or a single letter is never reversed, which would repeat a breakdown.
- Proved for the short search: no two constructions have the same pieces in the same arrangement,
  and they're in order of rank. The rank is packed into one number, and it's only tested that this
  has room for the most reversals that an answer can have.
- Checked on every run for the long search: the same two things.
- Proved: at any one place in the answer, at most one shortened piece is offered, and it scores
  higher than the whole pieces that were found there.
- Only tested: that the shortened piece is the best one for its letters, wherever they are, and the
  order of exact ties.

**Nothing better is left out.** As a whole, this is only tested. Some of the steps that throw things
away are proved, each by itself:
- Proved: the sieve, which drops entries as they're read, passes every word that fits in any answer,
  forward or reversed, whole or opened. With `--shorten`, it passes every word that's at most one
  letter longer than an answer. It's only tested that the lists are fed to it rightly.
- The short search sets a cutoff, and drops the places in the answer that only worse constructions
  use. It's proved that it considers every place, and keeps those of each construction within the
  cutoff, provided that the lookups found the best piece at each.
- Checked on every run, by a check that's proved right: that cutoff lets through every construction
  that's as good as the last one listed, or every allowed one if the list isn't full.
- Proved: of the constructions that the short search builds, it drops only repeats, and those that
  are no better than any in a full list.
- Only tested: that the lookups miss no entry, that the short search builds every construction
  within its cutoff, and that the long search misses nothing.

**Every enumeration is shown with its letters, and adds up to them.**
- Checked on every run: each heading's numbers add up to its letters. It's proved that the sum is
  exact, however large they are, and that no heading is stored without that check.
- Proved: storing a heading loses no other. The headings that are written for some letters are just
  those that were stored for them, or the letters alone if none were (src/headings.stet).
- Only tested: that each enumeration is read rightly, is stored with its own answer's letters, and
  is printed above that answer's constructions.

**Nothing is listed from a list that was written to while the input was being read.**
- Proved: nothing is listed unless the check for changed lists has passed, after the answers and the
  lists' lines were read.
- Only tested: that the check covers every list, and notices each write (src/watch.stet).

**No symbol becomes letters.** This is only tested, though with every symbol in Unicode.

**The tests** compare the whole output with a plain version (src/plain.tests), on answers of up to
16 letters, with any scores, with abbreviations, and with and without the sieve and `--shorten`.
They also compare the two searches, and run the examples above. test/large.py checks each line of a
full-size run, with and without `--shorten`, and checks 50 of its answers against a search of its
own (with `--shorten`, those of the 50 that have up to 12 letters). It also checks that enumerations
change only the headings of a bank of 300,000. test/growth.py checks that a long entry, a word on
every line, an abbreviation with many meanings or an answer with many enumerations doesn't slow a
run. test/changes.py writes to real lists during a run.

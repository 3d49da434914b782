# wordplay

Finds ways to build a crossword answer from joined, reversed and nested words, for setters of
cryptic crosswords.

    $ stet build -o tmp/wordplay
    $ tmp/wordplay -w demo/words.txt -a demo/abbreviations.txt -n 3 reward planet
    REWARD
      REWARD    DRAWER reversed
      RE(WAR)D  RED around WAR
      RE+WARD   RE [about] + WARD
    PLANET
      PLAN+ET    PLAN + ET [alien]
      PLANE+T    PLANE + T [time]
      P(L+AN)ET  PET around (L [left, learner] + AN)

For a whole grid, give one answer on each line of standard input:

    $ tmp/wordplay -w demo/words.txt -a demo/abbreviations.txt -p 3 < demo/answers.txt
    PATIENT
      PA(TIE)NT    PANT around TIE
      PA(T(I)EN)T  TAP reversed around (TEN around I)
    ...

| Option | |
|-|-|
| `-w`, `--words FILE` | A word list, with lines such as `pant` or `pant;40`. It may be repeated. |
| `-a`, `--abbreviations FILE` | A list with lines such as `AB=sailor` or `AB=sailor;80`. It may be repeated. |
| `-n`, `--top N` | How many constructions to list for each answer. The default is 10. |
| `-p`, `--max-pieces N` | Leave out constructions with more pieces than this. |

The number after `;` scores familiarity from 0 to 100, and is 50 if it's left out. Fewer pieces come
first, and then a higher total score. Ties go to fewer reversals, and then to earlier entries.

Case, accents, spaces and the marks `-'".,!?` are ignored, as are blank lines and lines that begin
with `#`. An entry that still isn't all A to Z, such as `4x4`, is skipped with a warning, and such an
answer is refused. The exit code is 2 for bad input, and 3 if the output couldn't be written.

## How it works

Prefix hashes give the hash of any slice of the answer, or any pair of slices, in both directions
and with no copying (src/hashing.stet). Those are looked up in a flat table for each size of entry
(src/dictionary.stet), behind a filter that turns away most of them, and each hit is confirmed by
its letters. Strings of up to four letters each have a hash of their own (src/short_pieces.stet).

- **Reading.** The lists are read in parts on all cores (src/list_files.stet), and their usual lines
  with vectors (src/plain_lines.stet). For a few answers, entries that none could use are dropped as
  they're read (src/sieve.stet).
- **Answers of up to 15 letters** are searched sixteen at a time, one in each lane of the vectors
  (src/batch.stet). That narrows each to a few pieces (src/gang_chart.stet), and the constructions
  of those are built and sorted (src/shortlist.stet).
- **Longer answers,** and any with too many constructions for that, get a chart of the best cost of
  every span (src/chart.stet), and constructions are drawn from it best first (src/search.stet).
  It's 10 to 20 times slower. It's often used with `--top` above 20, and always above 32.

With 600,000 made-up entries and 2,000 abbreviations, on four cores, a grid of 32 answers took
2.5 ms and 4 MB, and a bank of 300,000 answers took 0.21 s and 31 MB. bench/make_load.py writes
those files. Memory grows with the square of an answer's length, and time with its cube: 500 letters
took 0.5 s and 68 MB.

## What's proved, checked and tested

**Proved, for longer answers:** every piece that's put in the chart is a dictionary entry with
exactly the answer's letters at its place, even if hashes collide, and is never the answer itself.

**Proved, for answers of up to 15 letters:** the comparison that confirms a hit accepts a word
exactly when it has the answer's letters at that place, forward or reversed, and isn't the answer.
Handing it the right word and letters is only tested. So is the table of strings of up to four
letters, which takes the place of that comparison.

The trick that tells whether a slot of the table has a tag is proved too.

**Checked on every run:** a longer answer's constructions are each spelled out again from their
entries. For a short answer, each construction's pieces have to fit together and take every letter
once. If not, the program stops.

**Only tested:** that no breakdown is listed twice, that none is missed, and that the order is
right. Both searches are compared with a plain version (src/plain.tests), and with each other.
Reading the lists, dropping the entries that can't be used and printing the results are only tested
too. test/large.py checks each line of a full-size run.

# wordplay

Finds ways to build a crossword answer from joined, reversed and nested words, for setters of
cryptic crosswords.

    $ stet build -o tmp/wordplay
    $ tmp/wordplay -w demo/words.txt -a demo/abbreviations.txt -n 3 reward planet
    REWARD
      REWARD    DRAWER reversed
      RE(WAR)D  RED around WAR
      RE+WARD   RE [about] + WARD
    PLANET
      PLAN+ET    PLAN + ET [alien]
      PLANE+T    PLANE + T [time]
      P(L+AN)ET  PET around (L [left, learner] + AN)

For a whole grid, give one answer on each line of standard input:

    $ tmp/wordplay -w demo/words.txt -a demo/abbreviations.txt -p 3 < demo/answers.txt

| Option | |
|-|-|
| `-w`, `--words FILE` | A word list, with lines such as `pant` or `pant;40`. It may be repeated. |
| `-a`, `--abbreviations FILE` | A list with lines such as `AB=sailor` or `AB=sailor;80`. It may be repeated. |
| `-n`, `--top N` | How many constructions to list for each answer. The default is 10. |
| `-p`, `--max-pieces N` | Leave out constructions with more pieces than this. |

The number after `;` scores familiarity from 0 to 100, and is 50 if it's left out. Fewer pieces come
first, and then a higher total score. Ties go to fewer reversals, and then to earlier entries.

Case, accents, spaces and the marks `-'".,!?` are ignored, as are blank lines and lines that begin
with `#`. An entry that still isn't all A to Z, such as `4x4`, is skipped with a warning, and such an
answer is refused. The exit code is 2 for bad input, and 3 if the output couldn't be written.

## How it works

Prefix hashes give the hash of any slice of the answer, or any pair of slices, in both directions
and with no copying (src/hashing.stet). Those are looked up in a flat table (src/hash_index.stet),
and each hit is confirmed by its letters (src/pieces.stet). A chart holds the best cost of every
span (src/chart.stet), and constructions are drawn from it best first (src/search.stet).

With 600,000 made-up words, on four cores, a grid of 32 answers took 0.05 s and 27 MB, nearly all to
load the list, and 100,000 answers took 1.2 s. Memory grows with the square of an answer's length,
and time with its cube: 1,000 letters took 6 s and 133 MB.

## What's proved, checked and tested

**Proved:** every piece that's put in the chart is a dictionary entry with exactly the answer's
letters at its place, even if hashes collide, and is never the answer itself. So is the bit trick
that compares eight of the table's tags at once.

**Checked on every run:** each construction is spelled out again from its entries before it's
listed. If that doesn't give the answer, or an entry is the whole answer, the program stops.

**Only tested:** that no breakdown is listed twice, that none is missed, and that the order is
right, all against a plain version (src/plain.tests). Reading the lists into the dictionary and
printing the results are only tested too. test/large.py checks each line of a full-size run.

# Reviews

Both of the bugs below have since been fixed, and the owner has decided each of the questions.
README.md and NOTES.md say what holds now.

## 2027-01-09, at de446f9

Two bugs were found, both in reading input. None was found in the search or the enumerations.

### Bugs, worst first

**1. A large list that's being saved during a run is used in part, with no warning.** The list here
is 180 KB. It's whole when the run starts, and is saved again, unchanged, while the run waits for
its answer. The save pauses in the middle of `plant`.

    list() { yes zzzzz | head -30000; printf 'et\nplan'; sleep $1; printf 't\nplane\nt\n'; }
    list 0 > words
    { sleep 2; echo planet; } | tmp/main -w words &
    sleep 1; list 2 > words; wait

- Right: `PLANE+T  PLANE + T`, or exit code 2. NOTES.md says that a list that's edited during a run
  "is used as it was either before or after, and never as a mix or in part".
- Seen: only `PLAN+ET  PLAN + ET`, with exit code 0 and nothing on standard error. PLAN is in
  neither version of the list, which breaks rule 2, and the real construction is lost.
- If the save has only emptied the file so far, the answer gets "no constructions". The same steps
  with a list of a few lines give the right answer.
- It needs no pause. I started a run on bench/make_load.py's words, began a plain `cp` of the same
  words over them, and sent two answers within 5 ms. Of 200 runs, 53 were right, 95 stopped with
  exit code 2, and 52 said "no constructions" for both answers with exit code 0.

**2. A trademark sign becomes the letters TM, with no warning.** This one is minor.

    printf 'velcro™\ns\n' > words
    tmp/main -w words velcros velcrotms 'Velcro™'
    tmp/main -w words 'Velcro™ (6)'

- Right: the entry is skipped with a warning, and the answer `Velcro™` is refused as not written
  with A to Z, as happens with `®`. README.md says so of anything but letters, accents, spaces and
  its few marks, and NOTES.md gives ™ no spelling. No grid would hold the sign as two letters.
- Seen: no warning, VELCROS has "no constructions", VELCROTMS is `VELCROTM + S`, and `Velcro™` is
  reported as VELCROTM. `Velcro™ (6)` is refused because it "has 8 letters", and `Velcro™ (8)` is
  accepted.

### For the owner to decide

README.md or NOTES.md names each of these, so they aren't counted as bugs.

- **An old Mac file that begins with a comment is silently empty.** The list `# mine\rpant\rtie\r`
  gives PATIENT "no constructions", and such a file of answers prints nothing. Both exit with 0.
  Should a comment with a lone carriage return in it get a warning?
- **A very long answer can use up time or memory.** With 600,000 words, 2,000 letters took 25 s and
  740 MB, even with `-p 2`. With eight words, 8,000 letters took 1.3 GB. Spaces and commas are
  ignored, so a bank that's pasted on one line is such an answer. Should it get a warning?

### What was tried

- 4,200 random runs, with 32,000 answers of 1 to 20 letters, against a search written for this
  review. Each line's spelling, pieces, recipe and rank were checked, and each heading. The runs
  mixed `-n`, `-p`, `-s`, enumerations, repeats, alphabets of 1 to 26 letters, many ties, several
  lists, large lists, long meanings, accents, CR LF and byte order marks. There was no difference.
- The bank of 300,000 answers: `-n 10`, `-n 32` and `-n 33` list the same constructions as far as
  they go. Giving the bank twice changes nothing, and giving the lists twice only moves ties.
- The 600,000 words as their own answers, `-n 1000000`, the largest `-n` and `-p`, a quotation with
  `-s`, and answers such as HAHAHA… of up to 300 letters. None took more than 4 s.
- Malformed and huge enumerations, odd Unicode, invalid UTF-8, UTF-16 lists, abbreviations given as
  words, a folder or a pipe as a list, answers from a terminal, and closed input and output.
- A list that's deleted, renamed over, or wholly rewritten (also behind a link) while the run waits
  for answers. Each run used one whole version.
- The program's output as its input. It's refused at the first `+` or bracket of a construction.
  The line "no constructions" is read as an answer.

## 2027-01-09, a second review, at ab57202

No new bug was found. Both bugs above are still there, and the first reaches further than it says.

### Bug 1 also affects small lists

A list of any size is used in part if its save is under way when the run starts. Here the save ends
a second before the answer is given.

    list() { printf 'et\nplan'; sleep $1; printf 't\nplane\nt\n'; }
    list 0 > words; list 2 > words &
    sleep 1; { sleep 2; echo planet; } | tmp/main -w words

- Right: `PLANE+T  PLANE + T`, or exit code 2, by the same rule of NOTES.md.
- Seen: only `PLAN+ET  PLAN + ET`, with exit code 0 and no warning. PLAN is in neither version.

### For the owner to decide

None of these breaks a rule as it's written. Each of the first four exits with 0 and no warning.

- **A word that's moved between lists during a run can be lost.** Start `-w small -w large`, where
  `small` has `tie`, and `large` is 180 KB and has `pant`. While it waits for answers, add `pant` to
  `small`, and then save `large` without it. PATIENT gets "no constructions", though PANT was in a
  list all along. NOTES.md only speaks of each list by itself. Should all be from the same moment?
- **Alternatives on one line become one entry,** since commas and spaces are ignored. The
  abbreviation `N, S=pole` gives the piece `NS [pole]`, and neither N nor S. Should a comma before
  the `=` get a warning?
- **`-w *.txt` takes the second list as an answer.** With common.txt and extra.txt, it prints
  EXTRATXT and "no constructions". The second list isn't read, and nor is a grid on standard input.
  Should an answer that names a file get a warning?
- **`#MeToo (2,3)` on standard input is a comment,** so it gets no heading. As an argument it's
  refused. Should a comment that ends with an enumeration get a warning, given rule 7?
- **A very large `--top` takes much memory,** and README.md only warns of long answers. With
  bench/make_load.py's lists, its grid of 32 took 0.9 GB with `-n 100000`, and 7.2 GB and 23 s with
  `-n 1000000`. That's about twice the size of the output.
- **Low quotes aren't ignored.** `„tie“` is refused with a message, and so is `itʼs` with U+02BC.
  Do these count among the curly quotes in NOTES.md?

### What was tried

- About 4,000 random runs, with 29,000 of their answers checked against a new search, for pieces,
  recipes, meanings and rank. Every heading and warning was checked too. The runs aimed at what the
  first review left out: answers of up to about 50 letters, entries of up to 36, 62 to 70 large
  lists at once, lines that cross the parts that a list is read in, about 32,767 entries of one
  short size, and banks of 6,000 over small alphabets. Some had `STET_CORES` at 1 or 32, and some
  ran under valgrind, which has no AVX-512. There was no difference.
- 272 pairs of words whose hashes collide, in both searches and with `-s`. None was mixed up.
- 400 bad scores at random lines of a large list, with good and bad answers. Each line was named
  rightly, and nothing was listed.
- Each assigned Unicode character inside an entry. ℠, №, ℡, ℻ and ₨ become letters, as ™ does in
  bug 2, and so do Roman numerals and circled letters.
- Lists with odd names, behind links, or given as /dev/stdin, /dev/fd/3 or a slow pipe. 3,000 lists
  at once, and lists joined by `cat` with a byte order mark in the middle.
- Standard input that's partly read already, that comes a byte or two at a time, or that has a line
  of 50 MB. Pipes that don't block, a slow reader, a limit on the output's size, and an interrupt.
- Full-size runs with no scores, with accents throughout, with 600,000 abbreviations, and with
  30,000 long phrases. None took more than 2 s.

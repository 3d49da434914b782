# Reviews

## 2027-01-09, at de446f9

Two bugs were found, both in reading input. None was found in the search or the enumerations.

### Bugs, worst first

**1. A large list that's being saved during a run is used in part, with no warning.** The list here
is 180 KB. It's whole when the run starts, and is saved again, unchanged, while the run waits for
its answer. The save pauses in the middle of `plant`.

    list() { yes zzzzz | head -30000; printf 'et\nplan'; sleep $1; printf 't\nplane\nt\n'; }
    list 0 > words
    { sleep 2; echo planet; } | tmp/main -w words &
    sleep 1; list 2 > words; wait

- Right: `PLANE+T  PLANE + T`, or exit code 2. NOTES.md says that a list that's edited during a run
  "is used as it was either before or after, and never as a mix or in part".
- Seen: only `PLAN+ET  PLAN + ET`, with exit code 0 and nothing on standard error. PLAN is in
  neither version of the list, which breaks rule 2, and the real construction is lost.
- If the save has only emptied the file so far, the answer gets "no constructions". The same steps
  with a list of a few lines give the right answer.
- It needs no pause. I started a run on bench/make_load.py's words, began a plain `cp` of the same
  words over them, and sent two answers within 5 ms. Of 200 runs, 53 were right, 95 stopped with
  exit code 2, and 52 said "no constructions" for both answers with exit code 0.

**2. A trademark sign becomes the letters TM, with no warning.** This one is minor.

    printf 'velcro™\ns\n' > words
    tmp/main -w words velcros velcrotms 'Velcro™'
    tmp/main -w words 'Velcro™ (6)'

- Right: the entry is skipped with a warning, and the answer `Velcro™` is refused as not written
  with A to Z, as happens with `®`. README.md says so of anything but letters, accents, spaces and
  its few marks, and NOTES.md gives ™ no spelling. No grid would hold the sign as two letters.
- Seen: no warning, VELCROS has "no constructions", VELCROTMS is `VELCROTM + S`, and `Velcro™` is
  reported as VELCROTM. `Velcro™ (6)` is refused because it "has 8 letters", and `Velcro™ (8)` is
  accepted.

### For the owner to decide

README.md or NOTES.md names each of these, so they aren't counted as bugs.

- **An old Mac file that begins with a comment is silently empty.** The list `# mine\rpant\rtie\r`
  gives PATIENT "no constructions", and such a file of answers prints nothing. Both exit with 0.
  Should a comment with a lone carriage return in it get a warning?
- **A very long answer can use up time or memory.** With 600,000 words, 2,000 letters took 25 s and
  740 MB, even with `-p 2`. With eight words, 8,000 letters took 1.3 GB. Spaces and commas are
  ignored, so a bank that's pasted on one line is such an answer. Should it get a warning?

### What was tried

- 4,200 random runs, with 32,000 answers of 1 to 20 letters, against a search written for this
  review. Each line's spelling, pieces, recipe and rank were checked, and each heading. The runs
  mixed `-n`, `-p`, `-s`, enumerations, repeats, alphabets of 1 to 26 letters, many ties, several
  lists, large lists, long meanings, accents, CR LF and byte order marks. There was no difference.
- The bank of 300,000 answers: `-n 10`, `-n 32` and `-n 33` list the same constructions as far as
  they go. Giving the bank twice changes nothing, and giving the lists twice only moves ties.
- The 600,000 words as their own answers, `-n 1000000`, the largest `-n` and `-p`, a quotation with
  `-s`, and answers such as HAHAHA… of up to 300 letters. None took more than 4 s.
- Malformed and huge enumerations, odd Unicode, invalid UTF-8, UTF-16 lists, abbreviations given as
  words, a folder or a pipe as a list, answers from a terminal, and closed input and output.
- A list that's deleted, renamed over, or wholly rewritten (also behind a link) while the run waits
  for answers. Each run used one whole version.
- The program's output as its input. It's refused at the first `+` or bracket of a construction.
  The line "no constructions" is read as an answer.

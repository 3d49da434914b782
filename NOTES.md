# Notes

## Rules that must always hold
1. Every construction spells my answer exactly.
2. Every piece is in the lists that I supplied, letter for letter. Equal hashes aren't enough. With
   `--shorten`, a construction may drop one letter from one entry, the very one that its label
   names.
3. My answer is never offered as a piece of itself, whole or shortened.
4. I never see the same breakdown twice.
5. I see fewer pieces first, and then more familiar ones.
6. Nothing that the rules allow and that's left out is better than something that I'm shown.
7. Every enumeration that I give is shown in a heading, with the letters that I gave it for.
8. I never see an enumeration that doesn't add up to its answer.
9. I never get constructions from a list that was written to while the run was reading its input.
10. No symbol that I write ever becomes letters.

## Other rules
These are the ones that neither SPEC.md nor README.md gives.

Constructions:
- A word is opened at one place only, and what goes into the gap can be any construction. A piece
  may be used more than once.
- Breakdowns that would be clued alike are the same. AN goes into BANA at two places to make BANANA,
  and that is one breakdown.
- Reversal is shown piece by piece, so (A + B) reversed is listed as B reversed + A reversed. A
  piece whose letters are a palindrome is never reversed. For a shortened piece, those are the
  letters that are left, so SEE may be SEES headless reversed.
- Entries with the same letters are one piece, within a list or across lists. It has their best
  score, their earliest position and all of their meanings, even when it's shortened. Word lists
  count as before abbreviations.
- The best shortened piece for some letters, as they stand in the answer, has the highest score,
  then isn't reversed, then is the earliest entry, and then is headless, endless or heartless, in
  that order. The whole entries that it has to outscore are those that give the letters forward or
  reversed, other than the answer.
- One word that's reversed or shortened may be the whole construction, as DESSERTS is for STRESSED.
- A shortened word's recipe gives the whole entry, any meanings, the label, and then any `reversed`.

Answers:
- An answer needn't be in the lists. One that can't be built gets the line "no constructions", and
  that isn't a failure.
- Letters that are given twice are reported where they first came, under each different heading in
  the order given. A heading is the letters, and then one space and any enumeration without its
  spaces, so (2,3) and (2-3) are different headings.
- Only an enumeration's total is checked, even in a repeat, and its numbers have no upper limit. The
  message for a wrong total quotes the answer, with both counts. Other brackets are refused as not
  written with A to Z.

Text:
- Æ, Œ and ß, in either case, are AE, OE and SS. Ø is O, and Ł is L. Đ, Ħ, Þ and Ð get no spelling.
- Curly quotes, dashes, and full-width, small or vertical commas are ignored among letters, as plain
  ones are, but „ and ʼ (U+02BC) aren't. Such a comma is refused before an abbreviation's `=` too.
- An accent that stands alone, such as ´, is ignored, though Unicode classes it as a symbol.
- A tab in an answer isn't a space. It's only ignored at either end of the whole answer, where it
  may be among spaces of any kind after a closing bracket.
- A line that begins with `#` is a comment even if it ends with an enumeration. The white space that
  may follow a carriage return in a comment is Unicode's.

Problems:
- One bad answer, score or abbreviation line stops the run before anything is listed, and only one
  problem is reported. Lists that changed come first, all in one message. Next comes the earliest
  problem in the lists, and last the earliest bad answer.
- If a list can't be opened, the run doesn't wait for answers. Otherwise a bad line or a skipped
  entry is only reported after the answers have been read.

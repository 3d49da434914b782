# Notes

## Open questions about the spec
- Should a list be refused if only its permissions, owner or links change during a run? For now it
  is, since that can't be told from a write that keeps the size and puts the time back (rule 9).

## Rules that must always hold
1. Every construction spells my answer exactly.
2. Every piece is in the lists that I supplied, letter for letter. Equal hashes aren't enough. With
   `--shorten`, a construction may drop one letter from one entry, the very one that its label
   names.
3. My answer is never offered as a piece of itself, whole or shortened.
4. I never see the same breakdown twice.
5. I see fewer pieces first, and then more familiar ones.
6. Nothing that the rules allow and that's left out is better than something that I'm shown.
7. Every enumeration that I give is shown in a heading, with the letters that I gave it for.
8. I never see an enumeration that doesn't add up to its answer.
9. I never get constructions from a list that was written to while the run was reading its input.
10. No symbol that I write ever becomes letters.

## Other rules
- Another word reversed may be the whole construction, as DESSERTS is for STRESSED.
- Breakdowns that would be clued alike are the same. AN goes into BANA at two places to make BANANA,
  and that is one breakdown.
- Familiarity is the list's score. A list's order only settles ties.
- A word is opened at one place only. What goes into the gap can be any construction.
- An answer's length has no limit, and nor has `--top`.
- A line of standard input that begins with `#` is a comment even if it ends with an enumeration.
- A carriage return by itself doesn't end a line. After one in a comment, the whole rest of the line
  has to be white space, by Unicode's definition. So `# mine\r  pant` isn't a comment.
- Reversal is always shown piece by piece. (A + B) reversed is listed as B reversed + A reversed.
- A piece whose letters are a palindrome is never shown reversed. For a shortened piece, those are
  the letters that are left, so SEE may be SEES headless reversed.
- Entries with the same letters are one piece, within a list or across lists. It has their best
  score, their earliest position and all of their meanings. Word lists count as before
  abbreviations.
- Æ, Œ and ß, in either case, are AE, OE and SS. Ø is O, and Ł is L. Curly quotes and dashes are
  ignored, as plain ones are, but „ and ʼ (U+02BC) aren't. Đ, Ħ, Þ and Ð get no spelling. An accent
  that stands alone, such as ´, is ignored, though Unicode classes it as a symbol.
- A piece may be used more than once in a construction.
- An answer needn't be in the lists. Letters that are given twice are reported once, where they
  first came, under each different heading that they were given. The headings go one below another,
  in that order, and the constructions follow once.
- An answer that can't be built gets the line "no constructions", and that isn't a failure.
- One bad answer, score or abbreviation line stops the run before anything is listed.
- A full-width, small or vertical comma before an abbreviation's `=` is refused, as a plain one is.
- A problem with a list is reported ahead of one with an answer. A list that can't be opened is
  reported at once, but a bad line or a skipped entry only after all of the answers have been read.
- A list that changed is reported ahead of any other problem. The one message names each list that
  changed.

With an enumeration:
- An answer may end with round brackets around numbers, with a comma or a plain hyphen between each
  two. A number is 1 or more, with no leading zero and no upper limit. Spaces may come around the
  brackets and the numbers. Any other brackets are refused, as not written with A to Z.
- A tab isn't a space there, though one at either end of the whole answer is ignored, even among
  spaces of any kind after the closing bracket.
- The heading is the letters, one space, and the enumeration without its spaces. (2,3) and (2-3) are
  different headings.
- The numbers have to add up to the letters as the grid holds them, and only the total is checked. A
  wrong total is a bad answer, even in a repeat. Its message quotes the answer, with both counts.
- An entry in a list takes no enumeration, so `tie (3)` is skipped with a warning.

With `--shorten`:
- A piece may be an entry that has lost one letter: `headless` the first, `endless` the last unless
  it's an S, or `heartless` the middle one of an odd number. A construction has at most one.
- The entry needs three letters or more, and has to be in a word list. If it's an abbreviation too,
  it keeps its meanings and its best score. It may be shortened to the whole answer.
- It's one piece, with the entry's score and position. It's shortened first, and may then be
  reversed, opened or put inside another.
- Any string of letters, as they stand in the answer, has at most one shortened piece: the highest
  score, then one that isn't reversed, then the earliest entry, then headless, endless, heartless.
  It has to score strictly higher than each whole entry, other than the answer, that gives those
  letters forward or reversed. The ways that lose aren't pieces.
- A tie in pieces and score goes to a construction with no shortened piece, ahead of fewer
  reversals. `--top` and `--max-pieces` apply to the one combined list.
- The recipe gives the whole entry, any meanings, the label, and then any `reversed`.

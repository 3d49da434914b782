# Notes

## Open questions about the spec
- **Is a whole word reversed "the whole answer as its own piece"?** Taken as no. STRESSED is listed
  as DESSERTS reversed, since the piece is another word. LEVEL is never LEVEL reversed.
- **When are two breakdowns the same?** Taken as: when a setter would clue them alike. AN goes into
  BANA at two places to make BANANA, and that is one breakdown.
- **What makes a word familiar?** The spec names no measure, so the lists give it, by a score from 0
  to 100, as crossword word lists do. A list's order only settles ties.
- **May one word be opened at two places?** Taken as no, since the spec speaks of pairs of slices.
  What goes into the one gap can be any construction.
- **Should a very long answer be refused?** The spec sets no limit, so there's none. With a full
  list, 1,000 letters take 3 s. With any list, 16,000 take 5 GB, so a chapter of prose on one line
  can use up the memory.
- **Does a carriage return by itself end a line,** as in old Mac files? Taken as no, so such a file
  is one line. That usually gets a warning or a refusal. But if it begins with `#`, all of it is a
  comment, and nothing is said. The alternative is to end lines there too.
- **How are Đ, Ħ, Þ and Ð written in a grid?** They have no accent to drop, so they're refused or
  skipped, as are marks such as ¿ and «. The alternative is to give each a spelling, as Ø has.

## Rules that must always hold
1. Every construction spells my answer exactly.
2. Every piece is in the lists that I supplied, letter for letter. Equal hashes aren't enough.
3. My answer is never offered as a piece of itself.
4. I never see the same breakdown twice.
5. I see fewer pieces first, and then more familiar ones.
6. Nothing that's left out is better than something that I'm shown.

## Other rules
- Reversal is always shown piece by piece. (A + B) reversed is listed as B reversed + A reversed.
- A palindrome is never shown reversed.
- Entries with the same letters are one piece, within a list or across lists. It has their best
  score, their earliest position and all of their meanings. Word lists count as before abbreviations.
- Æ, Œ and ß, in either case, are AE, OE and SS. Ø is O, and Ł is L. Curly quotes and dashes are
  ignored, as plain ones are.
- A piece may be used more than once in a construction.
- An answer needn't be in the lists. One that's given twice is reported once, where it first came.
- An answer that can't be built gets the line "no constructions", and that isn't a failure.
- One bad answer, score or abbreviation line stops the run before anything is listed.
- A problem with a list is reported ahead of one with an answer. A list that can't be opened is
  reported at once, but a bad line or a skipped entry only after all of the answers have been read.
- A list that's edited during a run is used as it was either before or after, and never as a mix or
  in part. If it changes just as it's being read, the run may stop with exit code 2 instead.

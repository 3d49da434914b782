import random
import ./fixtures { random_word }

fn Sieve.may_keep_line(self, line: Str) -> Bool {
  @may_keep_lines(concat([line, [u8(0); 8]]), [0; 64]) == u64.max_value()
}

// Writes the word in small letters, with marks here and there.
fn as_phrase(edit rng: random.Rng, word: [u8]) -> Text {
  var phrase = ""
  for letter in word {
    phrase.push(letter.lower_ascii())
    phrase.add(["", "", "", "", " ", "?", "'-"][rng.below(7)])
  }

  phrase
}

test "no piece of an answer is turned away, however it's written" {
  var rng = random.new(each(0..8))
  answer = random_word(edit rng, "ABCDEFGHIJKLMNOPQRSTUVWXYZ", 12).bytes.list()
  sieve = Sieve.for_answers(["OTHER", answer])
  for start in 0..answer.size {
    for cut in start + 1..=answer.size {
      for resume in cut..=answer.size {
        for end in resume..=answer.size {
          letters = concat([answer[start..cut], answer[resume..end]])
          for word in [letters, letters.reversed()] {
            ending = ["\nzz\n", "\r\nzz\n", ";5\nzz\n", ";50\nzz\n", ";100\r\n"][rng.below(5)]
            expect sieve.keeps(word) and sieve.may_keep_line(as_phrase(edit rng, word) + ending)
          }
        }
      }
    }
  }
}

test "entries that fit no answer are turned away" {
  sieve = Sieve.for_answers(["PATIENT"])
  expect not sieve.keeps(each("Q", "PIN", "TAPE", "PATIENTS"))
  expect not sieve.may_keep_line(each("q\n", "tape;50\n", "pa t rol;50\n"))
  expect Sieve.up_to(3).keeps("PIE") and not Sieve.up_to(3).keeps("TAPE")
}

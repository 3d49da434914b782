// The sizes of an answer's words, as a clue gives them: (7), (2,3) or (4-2-2).
import big { Nat }
import ./letters { with_plain_spaces }

const separators = ascii_set(",-")

// `text` is what's between the brackets, without its spaces.
pub type Enumeration { pub readonly text: Text }

// Returns what comes before the enumeration that ends an answer, or all of it if none does.
pub fn cut_enumeration(answer: [u8]) -> ([u8], Enumeration?) {
  (words, some(rest)) = answer.cut_last('(') else return (answer, none)
  ending = with_plain_spaces(rest.utf8() else return (answer, none))
  if ending.trim_end().strip_suffix(")") is some(text)
      and text.split_in(separators).all(part => is_number(part.trim_chars(" "))) {
    return (words, Enumeration { text: text.replace(" ", "") })
  }

  (answer, none)
}

fn is_number(text: [u8]) -> Bool {
  not text.is_empty() and text[0] != '0' and text.all(byte => byte.is_digit())
}

// What a reader would get by adding up the numbers in the text.
pub spec fn Enumeration.sum(self) -> Int {
  @text.split_in(separators).sum(digits => value_of_digits(digits, 10))
}

// A number may have any number of digits, so the total may not fit an Int.
pub fn Enumeration.total(self) -> Nat {
  claim result.value() == @sum()

  var total = Nat.zero()
  for digits in @text.split_in(separators) {
    total = total.add(Nat.parse_decimal(digits, digits.size) else panic("it's a number"))
  }

  total
}

pub fn Enumeration.adds_up_to(self, size: Size) -> Bool {
  claim result == (@sum() == size)

  @total().to_u64() == u64(size)
}

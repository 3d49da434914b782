// The lines that an answer is reported under.
//
// The same letters may be given with several enumerations, or with and without one. Each of those
// gets a heading, but they share one report, so that no breakdown is listed twice.
import ./enumeration { Enumeration }

// The enumerations of some letters are in the order that they first came. `none` is for the letters
// by themselves.
pub type Headings { enumerations: Map<List<u8>, Set<Enumeration?>> = Map() }
  claim every letters, enumerations in @enumerations {
    every enumeration in enumerations {
      if enumeration is some(given) { given.sum() == letters.size }
    }
  }

spec fn Headings.has(self, letters: [u8], enumeration: Enumeration?) -> Bool {
  @enumerations.get(letters) is some(enumerations) and enumerations.has(enumeration)
}

pub fn Headings.new() -> Headings { Headings {} }

pub fn Headings.add(edit self, letters: [u8], enumeration: Enumeration?) {
  require if enumeration is some(given) { given.adds_up_to(letters.size) }

  // This heading is added, and no other is added or lost.
  claim every other_letters: List<u8> {
    every other: Enumeration? {
      @has(other_letters, other)
        == ((old self).has(other_letters, other)
          or (other_letters == letters and other == enumeration))
    }
  }

  @enumerations.get_or_insert(letters, Set()).add(enumeration)
}

// Letters that weren't added are their own heading.
pub fn Headings.write(self, edit text: List<u8>, letters: [u8]) {
  claim text
    == old text + match @enumerations.get(letters) {
      some(enumerations) =>
        enumerations.keys().flat_map(enumeration => heading(letters, enumeration))
      none => heading(letters, none)
    }

  enumerations = @enumerations.get(letters) else return write_heading(edit text, letters, none)
  for enumeration in enumerations { write_heading(edit text, letters, enumeration) }
}

spec fn heading(letters: [u8], enumeration: Enumeration?) -> [u8] {
  match enumeration {
    some(given) => letters + [' ', '('] + given.text.bytes + [')', '\n']
    none => letters + ['\n']
  }
}

inline fn write_heading(edit text: List<u8>, letters: [u8], enumeration: Enumeration?) {
  claim text == old text + heading(letters, enumeration)

  text.extend(letters)
  if enumeration is some(given) { text.extend(" ({given.text})") }
  text.push('\n')
}

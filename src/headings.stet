// The lines that an answer is reported under.
//
// The same letters may be given with several enumerations, or with and without one. Each of those
// gets a heading, but they share one report, so that no breakdown is listed twice.
import ./enumeration { Enumeration }

// The enumerations of some letters are in the order that they first came. `none` is for the letters
// by themselves.
pub type Headings { enumerations: Map<List<u8>, Set<Enumeration?>> = Map() }

pub fn Headings.new() -> Headings { Headings {} }

pub fn Headings.add(edit self, letters: [u8], enumeration: Enumeration?) {
  @enumerations.get_or_insert(letters, Set()).add(enumeration)
}

// Letters that weren't added are their own heading.
pub fn Headings.write(self, edit text: List<u8>, letters: [u8]) {
  enumerations = @enumerations.get(letters) else return write_heading(edit text, letters, none)
  for enumeration in enumerations { write_heading(edit text, letters, enumeration) }
}

inline fn write_heading(edit text: List<u8>, letters: [u8], enumeration: Enumeration?) {
  text.extend(letters)
  if enumeration is some(given) { text.extend(" ({given.text})") }
  text.push('\n')
}

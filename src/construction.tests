import ./fixtures { id_of }
import ./listing { Listing }

type Word = pant | tie | s | it | e | patient

fn sample_dictionary() -> Dictionary {
  var listing = Listing.new()
  for word in Word.all { _ = listing.add(word.name, 50) }
  for meaning in ["south", "small"] { _ = listing.add("s", 50, meaning) }
  Dictionary.new(listing)
}

fn whole(word: Word, is_reversed: Bool = false) -> Part {
  entry = id_of(sample_dictionary(), word.name.upper_ascii()) else panic("it's a sample")
  Part { piece: Piece { entry, is_reversed }, cut: word.name.size, inside: [] }
}

fn opened(word: Word, cut: Size, take inside: List<Part>) -> Part {
  Part { ..whole(word), cut, inside }
}

fn builds(take parts: List<Part>, answer: Str) -> Bool {
  Construction { parts }.builds(sample_dictionary(), answer)
}

fn shown(take parts: List<Part>) -> (Text, Text) {
  construction = Construction { parts }
  (construction.diagram(sample_dictionary()), construction.recipe(sample_dictionary()))
}

test "the check accepts what spells the answer" {
  expect builds([opened(:pant, 2, [whole(:tie)]), whole(:s)], "PATIENTS")
  expect builds([opened(:pant, 2, [whole(:it, is_reversed: true), whole(:e)])], "PATIENT")
}

test "the check refuses wrong, missing and spare letters" {
  expect not builds([opened(:pant, 1, [whole(:tie)])], "PATIENT")
  expect not builds([opened(:pant, 2, [whole(:it), whole(:e)])], "PATIENT")
  expect not builds([opened(:pant, 2, [whole(:tie)])], "PATIENTS")
  expect not builds([whole(:tie), whole(:s), whole(:s)], "TIES")
}

test "the check refuses the answer itself, and a container that isn't around anything" {
  expect not builds([whole(:patient)], "PATIENT")
  expect not builds([opened(:tie, 0, [whole(:s)])], "STIE")
  expect not builds([opened(:tie, 3, [whole(:e)]), whole(:s)], "TIES")
}

test "a recipe has brackets only where it could be misread" {
  expect shown([opened(:pant, 2, [whole(:tie)])]) == ("PA(TIE)NT", "PANT around TIE")
  expect shown([opened(:pant, 2, [whole(:tie)]), whole(:s)])
    == ("PA(TIE)NT+S", "(PANT around TIE) + S [south, small]")
  expect shown([opened(:pant, 2, [whole(:it, is_reversed: true), whole(:e)])])
    == ("PA(TI+E)NT", "PANT around (IT reversed + E)")
  expect shown([opened(:pant, 1, [opened(:it, 1, [whole(:e)])])])
    == ("P(I(E)T)ANT", "PANT around (IT around E)")
}

fn breakdown_of(take parts: List<Part>) -> Breakdown { Construction { parts }.breakdown() }

test "a breakdown depends on how pieces are arranged, and not on where they're cut" {
  (tie, s) = (whole(:tie), whole(:s))
  around = breakdown_of([opened(:pant, 1, [tie]), s])
  expect around == breakdown_of([opened(:pant, 3, [tie]), s])
  expect around != breakdown_of([opened(:pant, 1, [tie, s])])
  expect around != breakdown_of([whole(:pant), tie, s])
  expect around != breakdown_of([opened(:pant, 1, [whole(:tie, is_reversed: true)]), s])
  expect cost_of(around, sample_dictionary())
    == Cost { pieces: 3, obscurity: 150, list_positions: 3 }
}

import ./fixtures { id_of }
import ./listing { Listing }
import ./shortening { Shortening }

type Word = pant | tie | s | it | e | patient | ties

fn sample_dictionary() -> Dictionary {
  var listing = Listing.new()
  for word in Word.all { _ = listing.add(word.name, 50) }
  for meaning in ["south", "small"] { _ = listing.add("s", 50, meaning) }
  for letters in ["ties", "raf"] { _ = listing.add(letters, 50, "link") }
  Dictionary.new(listing)
}

fn whole(word: Word, is_reversed: Bool = false) -> Part {
  entry = id_of(sample_dictionary(), word.name.upper_ascii()) else panic("it's a sample")
  Part { piece: Piece { entry, is_reversed }, cut: word.name.size, inside: [] }
}

fn opened(word: Word, cut: Size, take inside: List<Part>) -> Part {
  Part { ..whole(word), cut, inside }
}

fn shortened(take part: Part, shortening: Shortening) -> Part {
  Part { ..part, piece: Piece { ..part.piece, shortening } }
}

fn builds(take parts: List<Part>, answer: Str) -> Bool {
  Construction { parts }.builds(sample_dictionary(), answer)
}

fn shown(take parts: List<Part>) -> (Text, Text) {
  construction = Construction { parts }
  (construction.diagram(sample_dictionary()), construction.recipe(sample_dictionary()))
}

test "the check accepts what spells the answer" {
  expect builds([opened(:pant, 2, [whole(:tie)]), whole(:s)], "PATIENTS")
  expect builds([opened(:pant, 2, [whole(:it, is_reversed: true), whole(:e)])], "PATIENT")
}

test "the check refuses wrong, missing and spare letters" {
  expect not builds([opened(:pant, 1, [whole(:tie)])], "PATIENT")
  expect not builds([opened(:pant, 2, [whole(:it), whole(:e)])], "PATIENT")
  expect not builds([opened(:pant, 2, [whole(:tie)])], "PATIENTS")
  expect not builds([whole(:tie), whole(:s), whole(:s)], "TIES")
}

test "the check refuses the answer itself, and a container that isn't around anything" {
  expect not builds([whole(:patient)], "PATIENT")
  expect not builds([opened(:tie, 0, [whole(:s)])], "STIE")
  expect not builds([opened(:tie, 3, [whole(:e)]), whole(:s)], "TIES")
}

test "the check accepts one lost letter, if it's the one that's named" {
  shortening = each(Shortening.all)
  expect builds([shortened(whole(:tie), shortening)], "IE") == (shortening is :headless)
  expect builds([shortened(whole(:tie, is_reversed: true), shortening)], "IT")
    == (shortening is :endless)
  expect builds([shortened(opened(:tie, 1, [whole(:s)]), shortening)], "TSE")
    == (shortening is :heartless)
}

test "the check refuses what can't be shortened" {
  expect not builds([shortened(whole(:ties), :endless)], "TIE")
  expect not builds([shortened(whole(:it), :headless)], "T")
  expect not builds([shortened(whole(:pant), :heartless)], each("PAT", "PNT"))
  expect not builds([shortened(whole(:tie), :endless), whole(:e)], "TIE")

  entry = id_of(sample_dictionary(), "RAF") else panic("it's a sample")
  expect not builds(
    [shortened(Part { ..whole(:tie), piece: Piece { entry, is_reversed: false } }, :endless)],
    "RA",
  )
}

test "the check refuses a second lost letter, and a shortened container that isn't around anything" {
  ant = shortened(whole(:pant), :headless)
  expect not builds([ant, ant], "ANTANT")
  expect not builds([Part { ..ant, cut: 1, inside: [ant] }], "AANTNT")
  expect not builds([Part { ..ant, cut: 3, inside: [whole(:s)] }], "ANT")
}

test "a shortened piece is whole in the recipe, with its label before any reversal" {
  expect shown([shortened(opened(:pant, 2, [whole(:e)]), :headless)])
    == ("AN(E)T", "PANT headless around E")
  expect shown([shortened(whole(:ties, is_reversed: true), :headless)])
    == ("SEI", "TIES [link] headless reversed")
}

test "a recipe has brackets only where it could be misread" {
  expect shown([opened(:pant, 2, [whole(:tie)])]) == ("PA(TIE)NT", "PANT around TIE")
  expect shown([opened(:pant, 2, [whole(:tie)]), whole(:s)])
    == ("PA(TIE)NT+S", "(PANT around TIE) + S [south, small]")
  expect shown([opened(:pant, 2, [whole(:it, is_reversed: true), whole(:e)])])
    == ("PA(TI+E)NT", "PANT around (IT reversed + E)")
  expect shown([opened(:pant, 1, [opened(:it, 1, [whole(:e)])])])
    == ("P(I(E)T)ANT", "PANT around (IT around E)")
}

fn breakdown_of(take parts: List<Part>) -> Breakdown { Construction { parts }.breakdown() }

test "a breakdown depends on how pieces are arranged, and not on where they're cut" {
  (tie, s) = (whole(:tie), whole(:s))
  around = breakdown_of([opened(:pant, 1, [tie]), s])
  expect around == breakdown_of([opened(:pant, 3, [tie]), s])
  expect around != breakdown_of([opened(:pant, 1, [tie, s])])
  expect around != breakdown_of([whole(:pant), tie, s])
  expect around != breakdown_of([opened(:pant, 1, [whole(:tie, is_reversed: true)]), s])
  expect cost_of(around, sample_dictionary())
    == Cost { pieces: 3, obscurity: 150, list_positions: 3 }
}

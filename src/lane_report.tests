import ./batch { Reporter }
import ./fixtures { dictionary_of }
import ./headings { Headings }
import ./listing { Listing }
import ./search { Limits }
import ./tabled_pieces { TabledPieces }

fn best_line(dictionary: Dictionary, answer: Str) -> Text {
  var reporter = Reporter.new()
  report = reporter.report(
    dictionary,
    TabledPieces.new(dictionary, 2),
    [answer],
    Headings.new(),
    Limits { count: 1 },
  )
  report.lines()[1].utf8_lossy()
}

test "a recipe has brackets only where it could be misread" {
  expect best_line(dictionary_of("pant tie"), "PATIENT") == "  PA(TIE)NT  PANT around TIE"
  expect best_line(dictionary_of("pant tie s"), "PATIENTS")
    == "  PA(TIE)NT+S  (PANT around TIE) + S"
  expect best_line(dictionary_of("pant it e"), "PATIENT")
    == "  PA(TI+E)NT  PANT around (IT reversed + E)"
  expect best_line(dictionary_of("pant it e"), "PIETANT")
    == "  P(I(E)T)ANT  PANT around (IT around E)"
}

test "a note that's longer than a block is copied whole" {
  meaning = "m".repeat(each(50, 59, 60, 61, 62, 130, 5000))
  var listing = Listing.new()
  expect listing.add("ab", 50, meaning)
  expect best_line(Dictionary.new(listing), "ABBA")
    == "  AB+BA  AB [{meaning}] + AB [{meaning}] reversed"
}

test "many brackets can end together" {
  expect best_line(dictionary_of("ab c"), "AAAAAAACBBBBBBB")
    == "  A(A(A(A(A(A(A(C)B)B)B)B)B)B)B  {"AB around (".repeat(6)}AB around C))))))"
}

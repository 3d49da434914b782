import random
import ./fixtures { dictionary_of, random_dictionary, random_word, scored_dictionary }
import ./hashing { Hashes }
import ./listing { Score }

// The search for long answers works for any answer, and search.tests compares it with the plain
// one.
fn expect_as_long_search(dictionary: Dictionary, answers: [Text], limits: Limits) {
  expected = answers.map(answer => "{answer}\n" + construction_lines(dictionary, answer, limits))
  var reporter = Reporter.new()
  report = reporter.report(
    dictionary,
    TabledPieces.new(dictionary, 2),
    answers.map(answer => answer.bytes),
    Headings.new(),
    limits,
  )
  expect report.utf8_lossy() == expected.join("")
}

// With over 256 entries, rough costs lose some of a position.
test "gangs list what the search for long answers does" {
  (alphabet, entry_count) = each(("AB", 12), ("ABC", 30), ("ABCDE", 60), ("ABCDEFGH", 900))
  limits = each(Limits { count: 1 }, Limits { count: 10 }, Limits { count: 32, max_pieces: 4 })
  var rng = random.new(limits.count)
  dictionary = random_dictionary(edit rng, alphabet, entry_count, 5)
  expect_as_long_search(
    dictionary,
    List.filled_by(20, _ => random_word(edit rng, alphabet, 16)),
    limits,
  )
}

test "an answer can overflow its shortlist" {
  words = each("a", "aa aaa", "a aa aaa aaaa b")
  expect_as_long_search(dictionary_of(words), ["A".repeat(15), "AAAAAAA", "AAABAAA", "A"], Limits {
    count: 10,
  })
}

test "a word with the right key and the wrong letters isn't a piece" {
  expect Hashes.of("UXUOGRTJ").key() == Hashes.of("WSZKIXFN").key()
  dictionary = dictionary_of(each("a uxuogrtj", "a uxuogrtj wszkixfn nfxikzsw jtrgouxu"))
  expect_as_long_search(dictionary, ["WSZKIXFNA", "WSZAKIXFN", "UXUOGRTJ"], Limits { count: 10 })
}

test "the most reversals that an answer can have don't outweigh a point of score" {
  var entries = "ba dc fe hg ji lk nm o".words().map(word => ("{word}", Score(50)))
  entries.push(("mn", 49))
  dictionary = scored_dictionary(entries)
  expect_as_long_search(dictionary, ["ABCDEFGHIJKLMNO"], Limits { count: 2 })
  expect construction_lines(dictionary, "ABCDEFGHIJKLMNO", Limits { count: 1 }).count("reversed")
    == 7
}

// A gang that always gave up would keep every claim, and print the same, only far more slowly.
test "an ordinary answer doesn't need the search for long answers" {
  var rng = random.new(1), search = GangSearch {}, page = Page.new()
  entries =
    List.filled_by(3000, _ => (random_word(edit rng, "ACEILNORST", 6), Score(rng.below(101))))
  dictionary = scored_dictionary(entries)
  answers = List.filled_by(lane_count, _ => random_word(edit rng, "ACEILNORST", max_letters))
  gang = Gang.of(answers.map(answer => answer.bytes))
  limits = Limits { count: 10 }
  search.start(
    dictionary,
    TabledPieces.new(dictionary, 3),
    gang,
    SiteTable.new(gang.longest, 3),
    limits,
  )
  for lane, answer in gang.answers {
    expect search.write_report(edit page, dictionary, lane, answer, limits)
  }
}

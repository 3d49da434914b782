import ./dictionary { EntryId }
import ./pieces { Piece }

fn fits(sites: [Site], answer_size: Size) -> Bool {
  var found = Constructions.new()
  piece = Piece { entry: EntryId { size: 0, number: 0 }, is_reversed: false }
  for site in sites { found.pick(found.offer(Placement { piece, site })) }
  found.bounds.push(sites.size)
  found.fills(0, answer_size)
}

fn opened(start: Size, cut: Size, resume: Size, end: Size) -> Site {
  Site { start, cut, resume, end }
}

test "the check accepts pieces that take every letter once" {
  expect fits([opened(0, 2, 5, 7), Site.unbroken(2, 5), Site.unbroken(7, 8)], 8)
  expect fits([opened(0, 2, 5, 7), Site.unbroken(2, 4), Site.unbroken(4, 5)], 7)
}

test "the check refuses misplaced, missing and spare letters" {
  expect not fits([opened(0, 1, 4, 7), Site.unbroken(2, 5)], 7)
  expect not fits([opened(0, 2, 5, 7), Site.unbroken(2, 5)], 8)
  expect not fits([Site.unbroken(0, 3), Site.unbroken(3, 4), Site.unbroken(4, 5)], 4)
  expect not fits([], 1)
}

test "the check refuses pieces that cross, and a container that isn't around anything" {
  expect not fits([opened(0, 1, 2, 3), opened(1, 2, 3, 4)], 4)
  expect not fits([opened(0, 0, 1, 4), Site.unbroken(0, 1)], 4)
  expect not fits([opened(0, 3, 4, 4), Site.unbroken(3, 4)], 4)
}

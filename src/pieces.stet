// Decides which entries can be pieces of an answer, and where.
import ./dictionary { Dictionary, EntryId }
import ./hashing { Hashes }
import ./shortening { Shortening }

// It's shortened before it's reversed.
pub data Piece { entry: EntryId, is_reversed: Bool, shortening: Shortening? = none }

pub inline fn Piece.is_shortened(self) -> Bool { @shortening is not none }

// What's left of its entry's spelling, or none if that can't be shortened as the piece is.
pub spec fn Piece.letters_left(self, word: [u8]) -> [u8]? {
  if @shortening is some(shortening) { shortening.of(word) } else { word }
}

// How many letters the piece puts in the answer, given its entry's spelling.
pub inline fn Piece.size(self, word: [u8]) -> Int {
  claim if @letters_left(word) is some(left) { result == left.size }

  word.size - Int(@is_shortened())
}

// One of those letters, in the answer's order.
pub inline fn Piece.letter(self, word: [u8], index: Int) -> u8 {
  claim if @letters_left(word) is some(left) {
    result == (if @is_reversed { left.reversed() } else { left })[index]
  }

  at = if @is_reversed { @size(word) - 1 - index } else { index }
  if @shortening is some(shortening) { shortening.letter(word, at) } else { word[at] }
}

// Where a piece lies in the answer: its head is start..cut and its tail is resume..end. Other
// pieces fill the gap between them. If it isn't opened, both the gap and the tail are empty.
pub data Site { start: Size, cut: Size, resume: Size, end: Size }

pub fn Site.unbroken(start: Size, end: Size) -> Site { Site { start, cut: end, resume: end, end } }

pub inline fn Site.size(self) -> Int { (@cut - @start) + (@end - @resume) }

pub data Placement { piece: Piece, site: Site }

// The piece has exactly the answer's letters at that site, and its entry isn't the answer itself.
// Only a word is shortened, and it loses the letter that its label names. A piece is only reversed
// if that changes it, since a reversed palindrome would repeat a breakdown.
pub spec fn is_genuine(placement: Placement, dictionary: Dictionary, answer: [u8]) -> Bool {
  Site { start, cut, resume, end } = placement.site
  if not start <= cut <= resume <= end <= answer.size { return false }

  word = dictionary.spelling(placement.piece.entry)
  letters = placement.piece.letters_left(word) else return false
  as_placed = if placement.piece.is_reversed { letters.reversed() } else { letters }
  as_placed == answer[start..cut] + answer[resume..end]
    and word != answer
    and (if placement.piece.is_shortened() { dictionary.is_word(placement.piece.entry) })
    and if placement.piece.is_reversed { as_placed != letters }
}

// Adds the pieces that fit a site, given the hashes of its letters.
pub inline fn probe(
  edit found: List<Placement>,
  dictionary: Dictionary,
  answer: [u8],
  site: Site,
  hashes: Hashes,
  may_shorten: Bool = false,
) {
  require site.start <= site.cut <= site.resume <= site.end <= answer.size
  claim every placement in found {
    (old found).has(placement) or is_genuine(placement, dictionary, answer)
  }

  // It only adds pieces at this site. One at most is shortened, and that outscores the others.
  claim found.size >= (old found).size and found[..(old found).size] == old found
  claim every at in (old found).size..found.size {
    Piece { entry, shortening, .. } = found[at].piece
    found[at].site == site
      and if shortening is not none {
        may_shorten and every other in (old found).size..found.size {
          rival = found[other].piece
          other == at
            or (not rival.is_shortened()
              and dictionary.score(rival.entry) < dictionary.score(entry))
        }
      }
  }

  key = hashes.key()
  var score_to_beat = -1
  each_whole(dictionary, answer, site, key, piece => {
    found.push(Placement { piece, site })
    if may_shorten {
      score_to_beat = max(score_to_beat, dictionary.score(piece.entry))
    }
  })

  if may_shorten
      and best_shortened(dictionary, answer, site, key) is some(piece)
      and dictionary.score(piece.entry) > score_to_beat {
    found.push(Placement { piece, site })
  }
}

// Visits the entry that spells a site's letters, and then the one that spells them backward.
inline fn each_whole(dictionary: Dictionary, answer: [u8], site: Site, key: u32, visit: fn(Piece)) {
  require site.start <= site.cut <= site.resume <= site.end <= answer.size

  size = site.size()
  if not dictionary.may_have(size, key) { return }

  head = answer[site.start..site.cut]
  tail = answer[site.resume..site.end]
  forward = dictionary.find(size, key, word => reads_forward(word, head, tail) and word != answer)
  if forward is some(entry) { visit(Piece { entry, is_reversed: false }) }

  backward = dictionary.find(size, key, word => {
    reads_backward(word, head, tail) and not reads_forward(word, head, tail) and word != answer
  })

  if backward is some(entry) { visit(Piece { entry, is_reversed: true }) }
}

// A reversal has to score higher to win.
inline fn best_shortened(dictionary: Dictionary, answer: [u8], site: Site, key: u32) -> Piece? {
  require site.start <= site.cut <= site.resume <= site.end <= answer.size
  claim if result is some(piece) { is_genuine(Placement { piece, site }, dictionary, answer) }

  head = answer[site.start..site.cut]
  tail = answer[site.resume..site.end]
  size = site.size()
  forward = dictionary.find_shortened(size, key, (word, shortening) => {
    leaves(word, shortening, false, head, tail) and word != answer
  })

  backward = dictionary.find_shortened(size, key, (word, shortening) => {
    leaves(word, shortening, true, head, tail)
      and not leaves(word, shortening, false, head, tail)
      and word != answer
  })

  if backward is some((entry, shortening))
      and not (forward is some((rival, _)) and dictionary.score(rival) >= dictionary.score(entry)) {
    return Piece { entry, is_reversed: true, shortening }
  }

  (entry, shortening) = try forward
  Piece { entry, is_reversed: false, shortening }
}

// Whether the word can be shortened in that way, and then reads as the head and the tail.
fn leaves(word: [u8], shortening: Shortening, is_reversed: Bool, head: [u8], tail: [u8]) -> Bool {
  claim result
    == (shortening.of(word) is some(left)
      and (if is_reversed { left.reversed() } else { left }) == head + tail)

  size = head.size + tail.size
  if word.size != size + 1 or not shortening.suits(word) { return false }

  for at in 0..size {
    wanted = if at < head.size { head[at] } else { tail[at - head.size] }
    if shortening.letter(word, if is_reversed { size - 1 - at } else { at }) != wanted {
      return false
    }
  }

  true
}

fn reads_forward(word: [u8], head: [u8], tail: [u8]) -> Bool {
  claim result == (word == head + tail)

  word.size == head.size + tail.size and word[..head.size] == head and word[head.size..] == tail
}

fn reads_backward(word: [u8], head: [u8], tail: [u8]) -> Bool {
  claim result == (word.reversed() == head + tail)

  if word.size != head.size + tail.size { return false }

  for at in 0..word.size {
    wanted = if at < head.size { head[at] } else { tail[at - head.size] }
    if word[word.size - 1 - at] != wanted { return false }
  }

  true
}

// The ways that an entry can lose a letter.

// A case's name is its label in a recipe. An earlier case wins a tie.
pub type Shortening = headless | endless | heartless

// The letters that are left, or none if the word can't be shortened in that way.
pub spec fn Shortening.of(self, word: [u8]) -> [u8]? {
  if word.size < 3 { return none }

  middle = word.size / 2
  match self {
    :headless => word[1..]
    :endless => if word[word.size - 1] == 'S' { none } else { word[..word.size - 1] }
    :heartless => if word.size % 2 == 0 { none } else { word[..middle] + word[middle + 1..] }
  }
}

pub inline fn Shortening.suits(self, word: [u8]) -> Bool {
  claim result == (@of(word) is not none)

  word.size >= 3 and match self {
    :headless => true
    :endless => word.last() != 'S'
    :heartless => word.size % 2 == 1
  }
}

// Returns one of the letters that are left, so that they needn't be copied.
pub inline fn Shortening.letter(self, word: [u8], index: Int) -> u8 {
  require 0 <= index < word.size - 1
  claim if @of(word) is some(left) { left.size == word.size - 1 and result == left[index] }

  dropped = match self {
    :headless => 0
    :endless => word.size - 1
    :heartless => word.size / 2
  }

  word[if index < dropped { index } else { index + 1 }]
}

// Polynomial hashes, which can be cut and joined without looking at the letters again.
//
// The hash of the letters a, b, c is a·B² + b·B + c, modulo 2^32. Sixteen of them fit in a vector.

pub const base: u32 = 0xadb4_a92d

// The hashes of the same letters, read in each direction.
pub data Hashes { forward: u32, backward: u32 }

pub inline fn Hashes.of(letters: [u8]) -> Hashes {
  var forward: u32 = 0, backward: u32 = 0
  for at, letter in letters {
    forward = extended(forward, letter)
    backward = extended(backward, letters[letters.size - 1 - at])
  }

  Hashes { forward, backward }
}

// What the dictionary is searched by. A word and its reversal have the same key, so one probe looks
// for both. Every letter affects all of its bits.
pub inline fn Hashes.key(self) -> u32 {
  lower = min(@forward, @backward)
  mixed = (lower ^ (lower >> 15)) *% 0x9e37_79b1
  mixed ^ (mixed >> 16)
}

inline fn extended(hash: u32, letter: u8) -> u32 { hash *% base +% u32(letter) }

// What's known at one boundary between letters. `prefix` is the hash of the letters before it, and
// `suffix` is the hash of those after it, read backward.
pub data Boundary { prefix: u32, suffix: u32 }

// Gives the hashes of any slice of an answer, or any pair of slices, in constant time.
pub type PrefixHashes { boundaries: List<Boundary>, powers: List<u32> }

pub fn PrefixHashes.new(letters: [u8]) -> PrefixHashes {
  var boundaries = List.filled(letters.size + 1, Boundary { prefix: 0, suffix: 0 })
  var powers = List.filled(letters.size + 1, u32(1))
  for at, letter in letters {
    boundaries[at + 1].prefix = extended(boundaries[at].prefix, letter)
    powers[at + 1] = powers[at] *% base
  }

  for at, letter in reverse letters {
    boundaries[at].suffix = extended(boundaries[at + 1].suffix, letter)
  }

  PrefixHashes { boundaries, powers }
}

pub inline fn PrefixHashes.slice(self, start: Size, end: Size) -> HashedSlice {
  require start <= end

  HashedSlice.between(@boundaries[start], @boundaries[end], @powers[end - start])
}

// A slice's hashes, with the factor that moves another hash along to make room for it.
pub type HashedSlice { pub readonly hashes: Hashes, shift: u32 }

// `shift` is B to the number of letters between the boundaries.
pub inline fn HashedSlice.between(left: Boundary, right: Boundary, shift: u32) -> HashedSlice {
  forward = right.prefix -% left.prefix *% shift
  backward = left.suffix -% right.suffix *% shift
  HashedSlice { hashes: Hashes { forward, backward }, shift }
}

// Returns the hashes that the letters of both slices would have if they were written side by side.
pub inline fn HashedSlice.followed_by(self, tail: HashedSlice) -> Hashes {
  Hashes {
    forward: @hashes.forward *% tail.shift +% tail.hashes.forward,
    backward: tail.hashes.backward *% @shift +% @hashes.backward,
  }
}

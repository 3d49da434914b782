// Polynomial hashes, which can be cut and joined without looking at the letters again.
//
// The hash of the letters a, b, c is a·B³ + b·B² + c·B, modulo 2^64. Even the last letter is
// multiplied, so that every letter reaches the high bits, which are the ones that tables use.

const base: u64 = 0xd134_2543_de82_ef95

pub fn hash_of(letters: [u8]) -> u64 {
  var hash: u64 = 0
  for letter in letters { hash = extended(hash, letter) }
  hash
}

inline fn extended(hash: u64, letter: u8) -> u64 { (hash +% u64(letter)) *% base }

// The hashes of the same letters, read in each direction.
pub data Hashes { forward: u64, backward: u64 }

// What's known at one boundary between letters. `prefix` is the hash of the letters before it,
// `suffix` is the hash of those after it, read backward, and `power` is B to its position.
type Boundary { prefix: u64, suffix: u64, power: u64 }

// Gives the hashes of any slice of an answer, or any pair of slices, in constant time.
pub type PrefixHashes { boundaries: List<Boundary> }

pub fn PrefixHashes.new(letters: [u8]) -> PrefixHashes {
  var boundaries = List.filled(letters.size + 1, Boundary { prefix: 0, suffix: 0, power: 1 })
  for at, letter in letters {
    boundaries[at + 1].prefix = extended(boundaries[at].prefix, letter)
    boundaries[at + 1].power = boundaries[at].power *% base
  }

  for at, letter in reverse letters {
    boundaries[at].suffix = extended(boundaries[at + 1].suffix, letter)
  }

  PrefixHashes { boundaries }
}

// A slice's hashes, with the factor that moves another hash along to make room for it.
pub type HashedSlice { pub readonly hashes: Hashes, shift: u64 }

pub inline fn PrefixHashes.slice(self, start: Size, end: Size) -> HashedSlice {
  require start <= end

  left = @boundaries[start]
  right = @boundaries[end]
  shift = @boundaries[end - start].power
  forward = right.prefix -% left.prefix *% shift
  backward = left.suffix -% right.suffix *% shift
  HashedSlice { hashes: Hashes { forward, backward }, shift }
}

// Returns the hashes that the letters of both slices would have if they were written side by side.
pub inline fn HashedSlice.followed_by(self, tail: HashedSlice) -> Hashes {
  Hashes {
    forward: @hashes.forward *% tail.shift +% tail.hashes.forward,
    backward: tail.hashes.backward *% @shift +% @hashes.backward,
  }
}

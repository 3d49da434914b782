// Why a filter of the sites of up to six letters has the start of every piece.
part of sieve

spec fn byte_of(bytes: u64, at: Int) -> u8 {
  if 0 <= at < 8 { u8.wrap(bytes >> (8 * at)) } else { 0 }
}

// The number's bytes are the word's, and then zeros.
spec fn holds(bytes: u64, word: [u8]) -> Bool {
  every k in 0..8 { byte_of(bytes, k) == (word.get(k) else 0) }
}

// A to Z are 1 to 26 in either case, and a missing letter is 0.
spec fn digit(word: [u8], at: Int) -> u64 { u64((word.get(at) else 0) & 31) }

spec fn head_of(word: [u8]) -> u64 {
  opaque

  digit(word, 0)
    | (digit(word, 1) << 8)
    | (digit(word, 2) << 16)
    | (digit(word, 3) << 24)
    | (digit(word, 4) << 32)
    | (digit(word, 5) << 40)
}

spec fn has_head(heads: KeyFilter, word: [u8]) -> Bool { heads.may_have(scrambled(head_of(word))) }

spec fn has_both_ways(heads: KeyFilter, word: [u8]) -> Bool {
  has_head(heads, word) and has_head(heads, word.reversed())
}

spec fn has_tail(
  heads: KeyFilter,
  answer: [u8],
  start: Int,
  cut: Int,
  resume: Int,
  size: Int,
) -> Bool {
  0 <= start <= cut <= resume <= resume + size <= answer.size
    and has_both_ways(heads, answer[start..cut] + answer[resume..resume + size])
}

spec fn has_tails(heads: KeyFilter, answer: [u8], start: Int, cut: Int) -> Bool {
  0 <= start < cut <= answer.size
    and has_both_ways(heads, answer[start..cut])
    and every size in 1..head_size - (cut - start) + 1 {
      every resume in cut + 1..answer.size - size + 1 {
        has_tail(heads, answer, start, cut, resume, size)
      }
    }
}

// The filter has what's at each site of up to six letters.
spec fn has_sites(heads: KeyFilter, answer: [u8]) -> Bool {
  every start in 0..answer.size {
    every cut in start + 1..min(start + head_size, answer.size) + 1 {
      has_tails(heads, answer, start, cut)
    }
  }
}

proof fn head_is_read(bytes: u64, word: [u8]) {
  require every k in 0..6 { u64(byte_of(bytes, k) & 31) == digit(word, k) }
  claim bytes & head_bits == head_of(word)
}

proof fn site_is_there(
  heads: KeyFilter,
  answer: [u8],
  start: Int,
  cut: Int,
  resume: Int,
  end: Int,
) {
  require has_sites(heads, answer), 0 <= start <= cut <= resume <= end <= answer.size
  require 1 <= cut - start + end - resume <= head_size
  claim has_both_ways(heads, answer[start..cut] + answer[resume..end])

  spec letters = answer[start..cut] + answer[resume..end]
  if start == cut {
    prove letters == answer[resume..end] and has_tails(heads, answer, resume, end)
  } else if resume == end {
    prove letters == answer[start..cut] and has_tails(heads, answer, start, cut)
  } else if cut == resume {
    prove letters == answer[start..end] and has_tails(heads, answer, start, end)
  } else {
    spec size = end - resume
    prove has_tail(heads, answer, start, cut, resume, size)
  }
}

// If a word is at a site, so are its first few letters.
proof fn head_is_there(heads: KeyFilter, answer: [u8], word: [u8], site: Site, size: Int) {
  require has_sites(heads, answer),
    lies_at(word, answer, site),
    1 <= size <= min(word.size, head_size)
  claim has_head(heads, word[..size])

  if word == answer[site.start..site.cut] + answer[site.resume..site.end] {
    spec cut = min(site.cut, site.start + size)
    spec end = site.resume + size - (cut - site.start)
    site_is_there(heads, answer, site.start, cut, site.resume, end)
    prove word[..size] == answer[site.start..cut] + answer[site.resume..end]
  } else {
    spec resume = max(site.resume, site.end - size)
    spec start = site.cut - size + (site.end - resume)
    site_is_there(heads, answer, start, site.cut, resume, site.end)
  }
}

proof fn word_is_admitted(sieve: Sieve, heads: KeyFilter, answer: [u8], word: [u8], site: Site) {
  require sieve.heads == heads, answer.size <= sieve.longest, has_sites(heads, answer)
  require lies_at(word, answer, site)
  claim sieve.admits(word)

  prove every size in 1..min(word.size, head_size) + 1 { has_head(heads, word[..size]) } by {
    head_is_there(heads, answer, word, site, size)
  }
}

proof fn heads_are_enough(sieve: Sieve, heads: KeyFilter, answer: [u8]) {
  require sieve.heads == heads, answer.size <= sieve.longest, has_sites(heads, answer)
  claim sieve.serves(answer)

  prove every word: List<u8> {
    every site: Site {
      if lies_at(word, answer, site) { sieve.admits(word) }
    }
  } by {
    word_is_admitted(sieve, heads, answer, word, site)
  }
}

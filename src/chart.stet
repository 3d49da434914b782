// Finds every usable piece of an answer, and the cost of the best construction of every span.
//
// A construction of a span is a first piece, a construction of that piece's gap, and a construction
// of the rest of the span. Either of the last two may be empty. Both start further right than the
// piece does, so the chart is filled from right to left.
import ./cost { Cost }
import ./dictionary { Dictionary }
import ./hashing { PrefixHashes }
import ./pieces { Placement, Site, is_genuine, probe }

// `placements` are the pieces that start at one letter. `best[size]` is for the span of that many
// letters from there, and is none if the span can't be built.
type Row { placements: List<Placement> = [], best: List<Cost?> = [Cost {}] }

// There's a row for each letter, and one for the answer's end.
pub type Chart { rows: List<Row> }

pub fn Chart.new(dictionary: Dictionary, answer: [u8]) -> Chart {
  claim every row in result.rows {
    every placement in row.placements { is_genuine(placement, dictionary, answer) }
  }

  prefixes = PrefixHashes.new(answer)
  var chart = Chart { rows: List.filled(answer.size + 1, Row {}) }
  for start in reverse 0..answer.size {
    placements = chart.find_placements(dictionary, answer, prefixes, start)
    best = chart.best_costs(dictionary, placements, answer.size - start)
    chart.rows[start] = Row { placements, best }
  }

  chart
}

pub fn Chart.placements_from(self, start: Size) -> [Placement] { @rows[start].placements }

pub fn Chart.best(self, start: Size, end: Size) -> Cost? { @rows[start].best[end - start] }

// Returns the cost of a piece along with the best filling of its gap.
pub fn Chart.filled_cost(self, dictionary: Dictionary, placement: Placement) -> Cost {
  filling = @best(placement.site.cut, placement.site.resume)
    else panic("a piece is only opened around a span that can be built")
  Cost.of_piece(dictionary, placement.piece).plus(filling)
}

fn Chart.find_placements(
  self,
  dictionary: Dictionary,
  answer: [u8],
  prefixes: PrefixHashes,
  start: Size,
) -> List<Placement> {
  claim every placement in result { is_genuine(placement, dictionary, answer) }

  sizes = dictionary.piece_sizes
  var found = List<Placement>()
  for cut in start + 1..=min(start + dictionary.longest_entry(), answer.size) {
    head = prefixes.slice(start, cut)
    probe(edit found, dictionary, answer, Site.unbroken(start, cut), head.hashes)

    // Only the sizes that entries have are tried, so that one long entry doesn't add all below it.
    longer_sizes = sizes[sizes.partition_point(size => size <= cut - start)..]
    for resume in cut + 1..answer.size {
      if @best(cut, resume) is none { continue }

      for size in longer_sizes {
        end = resume + size - (cut - start)
        if end > answer.size { break }

        hashes = head.followed_by(prefixes.slice(resume, end))
        probe(edit found, dictionary, answer, Site { start, cut, resume, end }, hashes)
      }
    }
  }

  found
}

fn Chart.best_costs(
  self,
  dictionary: Dictionary,
  placements: [Placement],
  letters_left: Size,
) -> List<Cost?> {
  var best: List<Cost?> = [Cost {}]
  best.grow_by(letters_left, none)
  for placement in placements {
    first = @filled_cost(dictionary, placement)
    covered = placement.site.end - placement.site.start
    for rest_size, rest in @rows[placement.site.end].best {
      total = first.plus(rest else continue)
      edit known = best[covered + rest_size]
      if known is some(cheapest) and cheapest <= total { continue }
      known = total
    }
  }

  best
}

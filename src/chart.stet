// Finds every usable piece of an answer, and the cost of the best construction of every span.
//
// A construction of a span is a first piece, a construction of that piece's gap, and a construction
// of the rest of the span. Either of the last two may be empty. Both start further right than the
// piece does, so the chart is filled from right to left.
//
// A construction has one shortened piece at most, so those that have one are costed apart from
// those that have none.
import ./cost { Cost }
import ./dictionary { Dictionary }
import ./hashing { PrefixHashes }
import ./pieces { Placement, Site, is_genuine, probe }

// `placements` are the pieces that start at one letter. `best[size]` is for the span of that many
// letters from there, and is none if the span can't be built from whole pieces. `best_shortened`
// is the same with one shortened piece, but is empty where there can be none.
type Row {
  placements: List<Placement> = [],
  best: List<Cost?> = [Cost {}],
  best_shortened: List<Cost?> = [],
}

// Where a construction loses a letter, if it does: after its first piece, in that piece's gap, or
// in the piece itself.
pub data Loss { in_rest: Bool = false, in_gap: Bool = false, in_first: Bool = false }

pub Loss is Ordered

pub inline fn each_loss(is_shortened: Bool, visit: fn(Loss)) {
  if not is_shortened { return visit(Loss {}) }

  for loss in [Loss { in_first: true }, Loss { in_gap: true }, Loss { in_rest: true }] {
    visit(loss)
  }
}

// There's a row for each letter, and one for the answer's end.
pub type Chart { rows: List<Row> }

pub fn Chart.new(dictionary: Dictionary, answer: [u8]) -> Chart {
  claim every row in result.rows {
    every placement in row.placements { is_genuine(placement, dictionary, answer) }
  }

  prefixes = PrefixHashes.new(answer)
  var chart = Chart { rows: List.filled(answer.size + 1, Row {}) }
  for start in reverse 0..answer.size {
    placements = chart.find_placements(dictionary, answer, prefixes, start)
    best = chart.best_costs(dictionary, placements, answer.size - start, is_shortened: false)
    best_shortened: List<Cost?> = if dictionary.shortens {
      chart.best_costs(dictionary, placements, answer.size - start, is_shortened: true)
    } else {
      []
    }

    chart.rows[start] = Row { placements, best, best_shortened }
  }

  chart
}

pub fn Chart.placements_from(self, start: Size) -> [Placement] { @rows[start].placements }

pub inline fn Chart.best(self, start: Size, end: Size, is_shortened: Bool = false) -> Cost? {
  row = @rows[start]
  if not is_shortened { return row.best[end - start] }

  if row.best_shortened.is_empty() { none } else { row.best_shortened[end - start] }
}

// Returns the cost of a first piece along with the best filling of its gap, or none if a letter
// can't be lost there.
pub inline fn Chart.filled_cost(
  self,
  dictionary: Dictionary,
  placement: Placement,
  loss: Loss,
) -> Cost? {
  if placement.piece.is_shortened() != loss.in_first { return none }

  filling = try @best(placement.site.cut, placement.site.resume, loss.in_gap)
  Cost.of_piece(dictionary, placement.piece).plus(filling)
}

fn Chart.find_placements(
  self,
  dictionary: Dictionary,
  answer: [u8],
  prefixes: PrefixHashes,
  start: Size,
) -> List<Placement> {
  claim every placement in result { is_genuine(placement, dictionary, answer) }

  sizes = dictionary.piece_sizes
  var found = List<Placement>()
  for cut in start + 1..=min(start + dictionary.longest_entry(), answer.size) {
    invariant every placement in found { is_genuine(placement, dictionary, answer) }

    head = prefixes.slice(start, cut)
    probe(
      edit found,
      dictionary,
      answer,
      Site.unbroken(start, cut),
      head.hashes,
      dictionary.shortens,
    )

    // Only the sizes that entries have are tried, so that one long entry doesn't add all below it.
    longer_sizes = sizes[sizes.partition_point(size => size <= cut - start)..]
    for resume in cut + 1..answer.size {
      invariant every placement in found { is_genuine(placement, dictionary, answer) }

      has_whole_filling = @best(cut, resume) is not none
      if not has_whole_filling and @best(cut, resume, is_shortened: true) is none { continue }

      for size in longer_sizes {
        invariant every placement in found { is_genuine(placement, dictionary, answer) }

        end = resume + size - (cut - start)
        if end > answer.size { break }

        hashes = head.followed_by(prefixes.slice(resume, end))
        site = Site { start, cut, resume, end }
        probe(
          edit found,
          dictionary,
          answer,
          site,
          hashes,
          dictionary.shortens and has_whole_filling,
        )
      }
    }
  }

  found
}

fn Chart.best_costs(
  self,
  dictionary: Dictionary,
  placements: [Placement],
  letters_left: Size,
  is_shortened: Bool,
) -> List<Cost?> {
  var best: List<Cost?> = [if is_shortened { none } else { Cost {} }]
  best.grow_by(letters_left, none)
  each_loss(is_shortened, loss => {
    for placement in placements {
      first = @filled_cost(dictionary, placement, loss) else continue
      covered = placement.site.end - placement.site.start
      after = @rows[placement.site.end]
      for rest_size, rest in (if loss.in_rest { after.best_shortened } else { after.best }) {
        total = first.plus(rest else continue)
        edit known = best[covered + rest_size]
        if known is some(cheapest) and cheapest <= total { continue }
        known = total
      }
    }
  })

  best
}

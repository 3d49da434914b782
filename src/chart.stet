// Finds every usable piece of an answer, and the cost of the best construction of every span.
//
// A construction of a span is a first piece, a construction of that piece's gap, and a construction
// of the rest of the span. Either of the last two may be empty. Both start further right than the
// piece does, so the chart is filled from right to left.
import ./cost { Cost }
import ./dictionary { Dictionary }
import ./hashing { PrefixHashes }
import ./pieces { Placement, Site, is_genuine, probe }

// A piece is whole or shortened, and a construction is shortened if one of its pieces is. It can't
// have two, so the constructions of each form are costed and ranked apart.
pub table Form | losses: [Loss] {
  whole        | [:nowhere]
  shortened    | [:in_first, :in_gap, :in_rest]
}

// Where a construction loses a letter, which gives the forms of its first piece, of what's in that
// piece's gap, and of the rest. The order of the cases settles exact ties, in search.stet's
// `Choice.tie_order`.
pub table Loss | first: Form | gap: Form  | rest: Form {
  nowhere      | :whole      | :whole     | :whole
  in_first     | :shortened  | :whole     | :whole
  in_gap       | :whole      | :shortened | :whole
  in_rest      | :whole      | :whole     | :shortened
}

// `placements` are the pieces that start at one letter. `best[form][size]` is for the span of that
// many letters from there, and is none if the span has no construction of that form.
type Row { placements: List<Placement> = [], best: [List<Cost?>; Form.all.size] = [[], []] }

// There's a row for each letter, and one for the answer's end. Only `forms` are costed.
pub type Chart { pub readonly forms: List<Form>, rows: List<Row> }

pub fn Chart.new(dictionary: Dictionary, answer: [u8]) -> Chart {
  claim every row in result.rows {
    every placement in row.placements { is_genuine(placement, dictionary, answer) }
  }

  prefixes = PrefixHashes.new(answer)
  forms: List<Form> = if dictionary.shortens { [:whole, :shortened] } else { [:whole] }
  var chart = Chart { forms, rows: List.filled(answer.size + 1, Row {}) }
  for start in reverse 0..answer.size + 1 {
    var row = Row { placements: chart.find_placements(dictionary, answer, prefixes, start) }
    for form in chart.forms {
      row.best[Int(form)] = chart.best_costs(dictionary, row.placements, answer.size - start, form)
    }

    chart.rows[start] = row
  }

  chart
}

pub fn Chart.placements_from(self, start: Size) -> [Placement] { @rows[start].placements }

// The form has to be one of `forms`.
pub inline fn Chart.best(self, start: Size, end: Size, form: Form) -> Cost? {
  @rows[start].best[Int(form)][end - start]
}

// Returns the cost of a first piece along with the best filling of its gap, or none if they can't
// have the forms that the loss calls for.
pub inline fn Chart.filled_cost(
  self,
  dictionary: Dictionary,
  placement: Placement,
  loss: Loss,
) -> Cost? {
  if placement.piece.is_shortened() != (loss.first is :shortened) { return none }

  filling = try @best(placement.site.cut, placement.site.resume, loss.gap)
  Cost.of_piece(dictionary, placement.piece).plus(filling)
}

fn Chart.find_placements(
  self,
  dictionary: Dictionary,
  answer: [u8],
  prefixes: PrefixHashes,
  start: Size,
) -> List<Placement> {
  claim every placement in result { is_genuine(placement, dictionary, answer) }

  sizes = dictionary.piece_sizes
  var found = List<Placement>()
  for cut in start + 1..=min(start + dictionary.longest_entry(), answer.size) {
    invariant every placement in found { is_genuine(placement, dictionary, answer) }

    head = prefixes.slice(start, cut)
    unbroken = Site.unbroken(start, cut)
    probe(edit found, dictionary, answer, unbroken, head.hashes, dictionary.shortens)

    // Only the sizes that entries have are tried, so that one long entry doesn't add all below it.
    head_size = cut - start
    longer_sizes = sizes[sizes.partition_point(size => size <= head_size)..]
    for resume in cut + 1..answer.size {
      invariant every placement in found { is_genuine(placement, dictionary, answer) }

      // A piece is only opened around what can be built, and only shortened if that can be whole.
      has_whole_filling = @best(cut, resume, :whole) is not none
      has_filling =
        has_whole_filling or (dictionary.shortens and @best(cut, resume, :shortened) is not none)
      if not has_filling { continue }

      may_shorten = dictionary.shortens and has_whole_filling
      for size in longer_sizes {
        invariant every placement in found { is_genuine(placement, dictionary, answer) }

        end = resume - head_size + size
        if end > answer.size { break }

        hashes = head.followed_by(prefixes.slice(resume, end))
        probe(edit found, dictionary, answer, Site { start, cut, resume, end }, hashes, may_shorten)
      }
    }
  }

  found
}

fn Chart.best_costs(
  self,
  dictionary: Dictionary,
  placements: [Placement],
  letters_left: Size,
  form: Form,
) -> List<Cost?> {
  var best: List<Cost?> = [if form is :whole { Cost {} } else { none }]
  best.grow_by(letters_left, none)
  for loss in form.losses {
    for placement in placements {
      first = @filled_cost(dictionary, placement, loss) else continue
      edit totals = best[placement.site.end - placement.site.start..]
      for rest_size, rest in @rows[placement.site.end].best[Int(loss.rest)] {
        total = first.plus(rest else continue)
        edit known = totals[rest_size]
        if known is some(cheapest) and cheapest <= total { continue }
        known = total
      }
    }
  }

  best
}

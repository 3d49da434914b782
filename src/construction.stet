// Ways to build an answer. A construction is a list of placements, in the order that they start.
import ./pieces { Placement, Site }

// One answer's constructions, best first. They're made of few placements between them, so each is
// kept as a run of picks from one list. It's cleared and used again for the next answer.
pub type Constructions {
  pub readonly placements: List<Placement> = [],
  picks: List<Size> = [],
  bounds: List<Size> = [0],
  pub readonly most_marks: Size = 0,
  spans: List<Span> = [],  // This is scratch space for `fills`.
}

// Letters of the answer that are still to be accounted for.
data Span { start: Size, end: Size }

pub fn Constructions.new() -> Constructions { Constructions {} }

pub inline fn Constructions.clear(edit self) {
  @placements.clear()
  @picks.clear()
  @bounds.truncate(1)
  @most_marks = 0
}

pub inline fn Constructions.count(self) -> Int { @bounds.size - 1 }

// Returns the positions in `placements` of one construction's pieces.
pub inline fn Constructions.picks_of(self, rank: Int) -> [Size] {
  @picks[@bounds[rank]..@bounds[rank + 1]]
}

// Returns the placement's position, for `pick`.
pub inline fn Constructions.offer(edit self, placement: Placement) -> Size {
  @placements.push(placement)
  @placements.size - 1
}

// Adds a piece to the construction that's under way.
pub inline fn Constructions.pick(edit self, position: Size) { @picks.push(position) }

// Ends that construction. Each piece was confirmed at its own site, so if the sites fit together,
// the construction spells the answer.
pub inline fn Constructions.finish(edit self, answer_size: Size) {
  @bounds.push(@picks.size)
  if not @fills(@count() - 1, answer_size) { panic("a construction is wrong") }
}

// Whether the pieces, laid end to end and inside one another, take every letter exactly once.
inline fn Constructions.fills(edit self, rank: Int, answer_size: Size) -> Bool {
  picks = @picks[@bounds[rank]..@bounds[rank + 1]]
  @spans.grow_to(picks.size + 2, Span { start: 0, end: 0 })
  edit waiting = @spans[..]
  waiting[0] = Span { start: 0, end: answer_size }
  var count = 1, marks = picks.size - 1
  for pick in picks {
    if count == 0 { return false }

    site = @placements[pick].site
    span = waiting[count - 1]
    if site.start != span.start or site.end > span.end or not is_well_formed(site) { return false }

    // An empty span is written but not counted, which saves a branch that's hard to predict.
    waiting[count - 1] = Span { start: site.end, end: span.end }
    count -= Int(site.end == span.end)
    waiting[count] = Span { start: site.cut, end: site.resume }
    count += Int(site.is_opened())
    marks += Int(site.is_opened())
  }

  @most_marks = max(@most_marks, marks)
  count == 0
}

// A piece has letters before its gap, and has some after it exactly if the gap isn't empty.
inline fn is_well_formed(site: Site) -> Bool {
  site.start < site.cut <= site.resume <= site.end and site.is_opened() == (site.resume < site.end)
}

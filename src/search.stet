// Lists an answer's constructions, best first, without building those that aren't asked for.
//
// Each span keeps the constructions that it has ranked so far, and a heap of candidates for its
// next. A candidate refers to the constructions of smaller spans by their ranks, and those spans
// are only ranked as far as some candidate needs. This is Huang and Chiang's lazy k-best algorithm.
// A span's constructions with a shortened piece are ranked apart from those with none, and the two
// rankings of the whole answer are merged.
import ./chart { Chart, Loss, each_loss }
import ./construction { Breakdown, Construction, Part, cost_of }
import ./cost { Cost }
import ./dictionary { Dictionary, EntryId }
import ./pieces { Piece, Placement }

// How many constructions to list at most, and how many pieces each may have.
pub data Limits { count: Int, max_pieces: Int? = none }

pub fn best_constructions(
  dictionary: Dictionary,
  answer: [u8],
  limits: Limits,
) -> List<Construction> {
  require not answer.is_empty()
  claim every construction in result { construction.builds(dictionary, answer) }

  // No breakdown is listed twice, and none is better than one before it.
  claim every later in 0..result.size {
    every earlier in 0..later {
      (ours, theirs) = (result[earlier].breakdown(), result[later].breakdown())
      ours != theirs and cost_of(ours, dictionary) <= cost_of(theirs, dictionary)
    }
  }

  chart = Chart.new(dictionary, answer)
  var search = Search { dictionary, chart }, found = List<Construction>()
  var checker = OrderChecker {}
  for _ in 0..limits.count {
    invariant every construction in found { checker.has_seen(construction.breakdown(), dictionary) }

    node = search.next_best(answer.size) else break
    if limits.max_pieces is some(most) and search.nodes[node].cost.pieces > most { break }

    construction = Construction { parts: search.parts_of(node) }
    if not construction.builds(dictionary, answer) { panic("a construction is wrong") }
    if not checker.accepts(construction.breakdown(), dictionary) {
      panic("a construction is out of place")
    }

    found.push(construction)
  }

  found
}

// A repeat would cost the same, so only breakdowns that were level with the next go in the set.
type OrderChecker { latest: Breakdown = [], cost: Cost = Cost {}, level: Set<Breakdown> = Set() }

spec fn OrderChecker.has_seen(self, breakdown: Breakdown, dictionary: Dictionary) -> Bool {
  cost = cost_of(breakdown, dictionary)
  cost < @cost or (cost == @cost and (breakdown == @latest or @level.has(breakdown)))
}

// Returns false if the breakdown is a repeat, or is better than the latest.
inline fn OrderChecker.accepts(
  edit self,
  take breakdown: Breakdown,
  dictionary: Dictionary,
) -> Bool {
  cost = cost_of(breakdown, dictionary)
  if cost < @cost { return false }
  if cost == @cost {
    _ = @level.add(@latest.take())
    if @level.has(breakdown) { return false }
  }

  (@latest, @cost) = (breakdown, cost)
  true
}

// Constructions have the same shape if they arrange the same pieces in the same way. A shape leaves
// out where pieces are cut, so B(AN)ANA and BAN(AN)A share one.
type Shape = Size

// A construction: its first piece, the node in that piece's gap, and the node after it.
type Node { piece: Piece, cut: Size, inside: NodeId, rest: NodeId, cost: Cost, shape: Shape }
type NodeId = Size

// The construction of no letters is the first node, and only its cost and shape are ever read.
const nothing: NodeId = 0

const empty_node = Node {
  piece: Piece { entry: EntryId { size: 0, number: 0 }, is_reversed: false },
  cut: 0,
  inside: nothing,
  rest: nothing,
  cost: Cost {},
  shape: 0,
}

// A first piece, by its position among the chart's placements from the span's start, where a
// letter is lost, and the ranks of what goes inside the piece and after it.
type Choice { placement: Size, loss: Loss, inside_rank: Size = 0, rest_rank: Size = 0 }

// The choice settles a tie in cost, so no two candidates are ever level.
type Candidate { cost: Cost, choice: Choice }

Choice is Ordered
Candidate is Ordered

// The progress on one span's constructions that have a shortened piece, or on those that have none.
type Ranking {
  start: Size,
  end: Size,
  candidates: Heap<Candidate>,
  taken: Choice? = none,  // This is the latest to leave the heap, until its successors are offered.
  ranked: List<NodeId> = [],
}

type RankingId = Size

type Search {
  dictionary: read Dictionary,
  chart: read Chart,
  nodes: List<Node> = [empty_node],
  rankings: List<Ranking> = [],
  ranking_of_span: Map<(Size, Size, Bool), RankingId> = Map(),
  shapes: Map<(Piece, Shape, Shape), Shape> = Map(),
  ranked_shapes: Set<(RankingId, Shape)> = Set(),
  whole_listed: Size = 0,
  shortened_listed: Size = 0,
}

// Returns the answer's best construction that hasn't been returned yet.
fn Search.next_best(edit self, answer_size: Size) -> NodeId? {
  whole = @nth_best(0, answer_size, false, @whole_listed)
  if @chart.best(0, answer_size, is_shortened: true) is not none
      and @nth_best(0, answer_size, true, @shortened_listed) is some(shortened)
      and not (whole is some(rival) and @nodes[rival].cost < @nodes[shortened].cost) {
    @shortened_listed += 1
    return shortened
  }

  @whole_listed += 1
  whole
}

// Returns none if the span has too few constructions. The best has rank 0.
fn Search.nth_best(edit self, start: Size, end: Size, is_shortened: Bool, rank: Size) -> NodeId? {
  if start == end {
    return if rank == 0 and not is_shortened { nothing } else { none }
  }

  id = @ranking_of_span.get_or_insert((start, end, is_shortened), @rankings.size)
  if id == @rankings.size { @rankings.push(@new_ranking(start, end, is_shortened)) }

  while @rankings[id].ranked.size <= rank {
    if @rankings[id].taken.take() is some(taken) { @offer_successors(id, taken) }

    next = try @rankings[id].candidates.pop((a, b) => a < b)
    @rankings[id].taken = next.choice
    @rank_if_new(id, next)
  }

  @rankings[id].ranked[rank]
}

// Starts with the best candidate for each first piece. The chart has their costs, so no smaller
// span has to be ranked yet.
fn Search.new_ranking(self, start: Size, end: Size, is_shortened: Bool) -> Ranking {
  var candidates = List<Candidate>()
  each_loss(is_shortened, loss => {
    for position, placement in @chart.placements_from(start) {
      if placement.site.end > end { continue }

      rest = @chart.best(placement.site.end, end, loss.in_rest) else continue
      first = @chart.filled_cost(@dictionary, placement, loss) else continue
      candidates.push(Candidate {
        cost: first.plus(rest),
        choice: Choice { placement: position, loss },
      })
    }
  })

  Ranking { start, end, candidates: Heap.of(candidates, (a, b) => a < b) }
}

// The inside stops advancing once the rest has begun to, so each pair of ranks is offered once.
fn Search.offer_successors(edit self, id: RankingId, taken: Choice) {
  if taken.rest_rank == 0 {
    @offer(id, Choice { ..taken, inside_rank: taken.inside_rank + 1 })
  }

  @offer(id, Choice { ..taken, rest_rank: taken.rest_rank + 1 })
}

fn Search.offer(edit self, id: RankingId, choice: Choice) {
  (first, inside, rest) = @resolve(id, choice) else return
  cost = Cost.of_piece(@dictionary, first.piece).plus(@nodes[inside].cost).plus(@nodes[rest].cost)
  @rankings[id].candidates.push(Candidate { cost, choice }, (a, b) => a < b)
}

fn Search.rank_if_new(edit self, id: RankingId, candidate: Candidate) {
  (first, inside, rest) = @resolve(id, candidate.choice) else panic("a candidate's parts exist")
  arrangement = (first.piece, @nodes[inside].shape, @nodes[rest].shape)
  shape = @shapes.get_or_insert(arrangement, @shapes.size + 1)
  if not @ranked_shapes.add((id, shape)) { return }

  cut = first.site.cut - first.site.start
  @rankings[id].ranked.push(@nodes.size)
  @nodes.push(Node { piece: first.piece, cut, inside, rest, cost: candidate.cost, shape })
}

// Returns the first piece, the node inside it and the node after it, unless a rank is too high.
fn Search.resolve(edit self, id: RankingId, choice: Choice) -> (Placement, NodeId, NodeId)? {
  first = @chart.placements_from(@rankings[id].start)[choice.placement]
  inside = try @nth_best(first.site.cut, first.site.resume, choice.loss.in_gap, choice.inside_rank)
  rest = try @nth_best(first.site.end, @rankings[id].end, choice.loss.in_rest, choice.rest_rank)
  (first, inside, rest)
}

fn Search.parts_of(self, first: NodeId) -> List<Part> {
  var parts = List<Part>(), next = first
  while next != nothing {
    node = @nodes[next]
    parts.push(Part { piece: node.piece, cut: node.cut, inside: @parts_of(node.inside) })
    next = node.rest
  }

  parts
}

// Lists an answer's constructions, best first, without building those that aren't asked for.
//
// Each span keeps the constructions that it has ranked so far, and a heap of candidates for its
// next. A candidate refers to the constructions of smaller spans by their ranks, and those spans
// are only ranked as far as some candidate needs. This is Huang and Chiang's lazy k-best algorithm.
// A span has a ranking for each Form, and those of the whole answer are merged.
import ./chart { Chart, Form, Loss }
import ./construction { Breakdown, Construction, Part, cost_of }
import ./cost { Cost }
import ./dictionary { Dictionary, EntryId }
import ./pieces { Piece, Placement }

// How many constructions to list at most, and how many pieces each may have.
pub data Limits { count: Int, max_pieces: Int? = none }

pub fn best_constructions(
  dictionary: Dictionary,
  answer: [u8],
  limits: Limits,
) -> List<Construction> {
  require not answer.is_empty()
  claim every construction in result { construction.builds(dictionary, answer) }

  // No breakdown is listed twice, and none is better than one before it.
  claim every later in 0..result.size {
    every earlier in 0..later {
      (ours, theirs) = (result[earlier].breakdown(), result[later].breakdown())
      ours != theirs and cost_of(ours, dictionary) <= cost_of(theirs, dictionary)
    }
  }

  chart = Chart.new(dictionary, answer)
  var search = Search { dictionary, chart }, found = List<Construction>()
  var checker = OrderChecker {}
  for _ in 0..limits.count {
    invariant every construction in found { checker.has_seen(construction.breakdown(), dictionary) }

    node = search.next_best(answer.size) else break
    if limits.max_pieces is some(most) and search.nodes[node].cost.pieces > most { break }

    construction = Construction { parts: search.parts_of(node) }
    if not construction.builds(dictionary, answer) { panic("a construction is wrong") }
    if not checker.accepts(construction.breakdown(), dictionary) {
      panic("a construction is out of place")
    }

    found.push(construction)
  }

  found
}

// A repeat would cost the same, so only breakdowns that were level with the next go in the set.
type OrderChecker { latest: Breakdown = [], cost: Cost = Cost {}, level: Set<Breakdown> = Set() }

spec fn OrderChecker.has_seen(self, breakdown: Breakdown, dictionary: Dictionary) -> Bool {
  cost = cost_of(breakdown, dictionary)
  cost < @cost or (cost == @cost and (breakdown == @latest or @level.has(breakdown)))
}

// Returns false if the breakdown is a repeat, or is better than the latest.
inline fn OrderChecker.accepts(
  edit self,
  take breakdown: Breakdown,
  dictionary: Dictionary,
) -> Bool {
  cost = cost_of(breakdown, dictionary)
  if cost < @cost { return false }
  if cost == @cost {
    _ = @level.add(@latest.take())
    if @level.has(breakdown) { return false }
  }

  (@latest, @cost) = (breakdown, cost)
  true
}

// Constructions have the same shape if they arrange the same pieces in the same way. A shape leaves
// out where pieces are cut, so B(AN)ANA and BAN(AN)A share one.
type Shape = Size

// A construction: its first piece, the node in that piece's gap, and the node after it.
type Node { piece: Piece, cut: Size, inside: NodeId, rest: NodeId, cost: Cost, shape: Shape }
type NodeId = Size

// The construction of no letters is the first node, and only its cost and shape are ever read.
const nothing: NodeId = 0

const empty_node = Node {
  piece: Piece { entry: EntryId { size: 0, number: 0 }, is_reversed: false },
  cut: 0,
  inside: nothing,
  rest: nothing,
  cost: Cost {},
  shape: 0,
}

// A first piece, by its position among the chart's placements from the span's start, where a
// letter is lost, and the ranks of what goes inside the piece and after it.
type Choice { placement: Size, loss: Loss, inside_rank: Size = 0, rest_rank: Size = 0 }

// Of two constructions that cost the same, the one that's lower by this is listed first.
inline fn Choice.tie_order(self) -> (Size, Int, Size, Size) {
  (@placement, Int(@loss), @inside_rank, @rest_rank)
}

type Candidate { cost: Cost, choice: Choice }

// No two candidates are ever level, since their choices differ.
inline fn is_better(ours: Candidate, theirs: Candidate) -> Bool {
  if ours.cost != theirs.cost { return ours.cost < theirs.cost }

  ours.choice.tie_order() < theirs.choice.tie_order()
}

// The progress on one span's constructions of one form.
type Ranking {
  start: Size,
  end: Size,
  candidates: Heap<Candidate>,
  taken: Choice? = none,  // This is the latest to leave the heap, until its successors are offered.
  ranked: List<NodeId> = [],
}

type RankingId = Size

type Search {
  dictionary: read Dictionary,
  chart: read Chart,
  nodes: List<Node> = [empty_node],
  rankings: List<Ranking> = [],
  ranking_of_span: Map<(Size, Size, Form), RankingId> = Map(),
  shapes: Map<(Piece, Shape, Shape), Shape> = Map(),
  ranked_shapes: Set<(RankingId, Shape)> = Set(),
  listed: [Size; Form.all.size] = [0; Form.all.size],  // how many of each form have been returned
}

// Returns the answer's best construction that hasn't been returned yet. Those of different forms
// never cost the same.
fn Search.next_best(edit self, answer_size: Size) -> NodeId? {
  var best: (Form, NodeId)? = none
  for form in @chart.forms {
    node = @nth_best(0, answer_size, form, @listed[Int(form)]) else continue
    if best is some((_, rival)) and @nodes[rival].cost < @nodes[node].cost { continue }
    best = (form, node)
  }

  (form, node) = try best
  @listed[Int(form)] += 1
  node
}

// Returns none if the span has too few constructions. The best has rank 0.
fn Search.nth_best(edit self, start: Size, end: Size, form: Form, rank: Size) -> NodeId? {
  if start == end {
    return if rank == 0 and form is :whole { nothing } else { none }
  }

  id = @ranking_of_span.get_or_insert((start, end, form), @rankings.size)
  if id == @rankings.size { @rankings.push(@new_ranking(start, end, form)) }

  while @rankings[id].ranked.size <= rank {
    if @rankings[id].taken.take() is some(taken) { @offer_successors(id, taken) }

    next = try @rankings[id].candidates.pop(is_better)
    @rankings[id].taken = next.choice
    @rank_if_new(id, next)
  }

  @rankings[id].ranked[rank]
}

// Starts with the best candidate for each first piece. The chart has their costs, so no smaller
// span has to be ranked yet.
fn Search.new_ranking(self, start: Size, end: Size, form: Form) -> Ranking {
  placements = @chart.placements_from(start)
  var candidates = List<Candidate>()
  for loss in form.losses {
    for position, placement in placements {
      if placement.site.end > end { continue }

      rest = @chart.best(placement.site.end, end, loss.rest) else continue
      first = @chart.filled_cost(@dictionary, placement, loss) else continue
      candidates.push(Candidate {
        cost: first.plus(rest),
        choice: Choice { placement: position, loss },
      })
    }
  }

  Ranking { start, end, candidates: Heap.of(candidates, is_better) }
}

// The inside stops advancing once the rest has begun to, so each pair of ranks is offered once.
fn Search.offer_successors(edit self, id: RankingId, taken: Choice) {
  if taken.rest_rank == 0 {
    @offer(id, Choice { ..taken, inside_rank: taken.inside_rank + 1 })
  }

  @offer(id, Choice { ..taken, rest_rank: taken.rest_rank + 1 })
}

fn Search.offer(edit self, id: RankingId, choice: Choice) {
  (first, inside, rest) = @resolve(id, choice) else return
  cost = Cost.of_piece(@dictionary, first.piece).plus(@nodes[inside].cost).plus(@nodes[rest].cost)
  @rankings[id].candidates.push(Candidate { cost, choice }, is_better)
}

fn Search.rank_if_new(edit self, id: RankingId, candidate: Candidate) {
  (first, inside, rest) = @resolve(id, candidate.choice) else panic("a candidate's parts exist")
  arrangement = (first.piece, @nodes[inside].shape, @nodes[rest].shape)
  shape = @shapes.get_or_insert(arrangement, @shapes.size + 1)
  if not @ranked_shapes.add((id, shape)) { return }

  cut = first.site.cut - first.site.start
  @rankings[id].ranked.push(@nodes.size)
  @nodes.push(Node { piece: first.piece, cut, inside, rest, cost: candidate.cost, shape })
}

// Returns the first piece, the node inside it and the node after it, unless a rank is too high.
fn Search.resolve(edit self, id: RankingId, choice: Choice) -> (Placement, NodeId, NodeId)? {
  first = @chart.placements_from(@rankings[id].start)[choice.placement]
  inside = try @nth_best(first.site.cut, first.site.resume, choice.loss.gap, choice.inside_rank)
  rest = try @nth_best(first.site.end, @rankings[id].end, choice.loss.rest, choice.rest_rank)
  (first, inside, rest)
}

fn Search.parts_of(self, first: NodeId) -> List<Part> {
  var parts = List<Part>(), next = first
  while next != nothing {
    node = @nodes[next]
    parts.push(Part { piece: node.piece, cut: node.cut, inside: @parts_of(node.inside) })
    next = node.rest
  }

  parts
}

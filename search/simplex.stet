// The Nelder-Mead method itself, turned inside out: a Simplex names the position that it needs
// next, and waits to be told its cost. It knows nothing of bounds, budgets or restarts.
//
// The moves and the handling of ties follow Lagarias, Reeds, Wright and Wright (1998).

import ./floats { is_within }

pub type Position = List<F64>

// A cost is never NaN. Infinity stands for an invalid score.
pub data Vertex { position: Position, cost: F64 }

// Why the proposed position is being tried, with what's needed to judge its cost.
type Move =
  // The simplex is being built or shrunk, and these positions come afterward, last one first.
  | fill(List<Position>)
  | reflect
  // These two hold the reflection that led to them.
  | expand(Vertex)
  | contract_outside(Vertex)
  | contract_inside

pub type Simplex {
  // Cheapest first, and oldest first among equals.
  vertices: List<Vertex>,
  move: Move,
  pub readonly proposal: Position,
}
  claim @vertices.size >= if @move is :fill(_) { 1 } else { 2 }
  claim have_size(@vertices, @proposal.size) and @move.has_size(@proposal.size)

// Starts from a vertex whose cost is known. There's one other corner for each dimension.
pub fn Simplex.new(take first: Vertex, corners: [Position]) -> Simplex {
  proved require not corners.is_empty()
  proved require every corner in corners { corner.size == first.position.size }

  claim result.proposal.size == old first.position.size

  Simplex { vertices: [first], move: :fill(corners[1..].reversed()), proposal: corners[0] }
}

// Takes the cost of the proposal, and moves on to the next one.
pub fn Simplex.tell(edit self, cost: F64) {
  claim @proposal.size == old @proposal.size

  tried = Vertex { position: @proposal, cost }
  match @move {
    :fill(_) => {
      insert_by_cost(edit @vertices, tried)
      if edit @move is :fill(waiting) and waiting.pop() is some(position) {
        @proposal = position
      } else {
        @propose(:reflect, 1.0)
      }
    }
    :reflect => @judge_reflection(tried)
    :expand(reflection) => @replace_worst(if cost < reflection.cost { tried } else { reflection })
    :contract_outside(reflection) => {
      if cost <= reflection.cost { @replace_worst(tried) } else { @shrink() }
    }
    :contract_inside => if cost < @worst().cost { @replace_worst(tried) } else { @shrink() }
  }
}

// Returns the best vertex's position, or none while a move is under way.
pub fn Simplex.best_position(self) -> Position? {
  claim if result is some(position) { position.size == @proposal.size }

  if @move is :reflect { @vertices[0].position } else { none }
}

// How far the furthest vertex is from the best one, in one dimension.
pub fn Simplex.width(self, dimension: Size) -> F64 {
  proved require dimension < @proposal.size

  best = @vertices[0].position[dimension]
  var width = 0.0
  for vertex in @vertices {
    width = max(width, (vertex.position[dimension] - best).abs())
  }

  width
}

// Gives every vertex the best one's coordinate in one dimension, which no later move then changes.
// They keep their costs, so the simplex should already be thin that way. This does nothing while a
// move is under way.
pub fn Simplex.flatten(edit self, dimension: Size) {
  proved require dimension < @proposal.size

  claim @proposal.size == old @proposal.size

  if @move is not :reflect { return }
  best = @vertices[0].position[dimension]
  for edit vertex in @vertices { vertex.position[dimension] = best }
  @proposal[dimension] = best
}

// Whether no move is under way, and in each dimension, every vertex is within that dimension's
// distance of the best one.
pub fn Simplex.has_collapsed(self, distances: [F64]) -> Bool {
  proved require distances.size == @proposal.size

  if @move is not :reflect { return false }
  for vertex in @vertices {
    for i, best in @vertices[0].position {
      if not is_within(vertex.position[i], best, distances[i]) { return false }
    }
  }

  true
}

fn Simplex.judge_reflection(edit self, take reflection: Vertex) {
  proved require @vertices.size >= 2 and reflection.position.size == @proposal.size

  dimensions = reflection.position.size
  if reflection.cost < @vertices[0].cost {
    @propose(:expand(reflection), expansion(dimensions))
  } else if reflection.cost < @vertices[@vertices.size - 2].cost {
    @replace_worst(reflection)
  } else if reflection.cost < @worst().cost {
    @propose(:contract_outside(reflection), contraction(dimensions))
  } else {
    @propose(:contract_inside, -contraction(dimensions))
  }
}

// These are Gao and Han's coefficients (2012). They're the classic 2 and 1/2 in one or two
// dimensions, and gentler in more, where the classic ones distort the simplex until it stalls.
fn expansion(dimensions: Size) -> F64 { 1.0 + 2.0 / F64(max(dimensions, 2)) }
fn contraction(dimensions: Size) -> F64 { 0.75 - 0.5 / F64(max(dimensions, 2)) }

fn Simplex.replace_worst(edit self, take vertex: Vertex) {
  proved require @vertices.size >= 2 and vertex.position.size == @proposal.size

  _ = @vertices.pop()
  insert_by_cost(edit @vertices, vertex)
  @propose(:reflect, 1.0)
}

// Moves every other vertex halfway to the best one.
fn Simplex.shrink(edit self) {
  proved require @vertices.size >= 2

  best = @vertices[0].position
  @move = :fill(@vertices[2..].reversed().map(vertex => halfway(best, vertex.position)))
  @proposal = halfway(best, @vertices[1].position)
  @vertices.truncate(1)
}

// Proposes a position on the line from the worst vertex through the centre of the others. A reach
// of 1 is the worst vertex's mirror image, and a reach of -1 is that vertex itself.
fn Simplex.propose(edit self, take move: Move, reach: F64) {
  proved require @vertices.size >= 2 and move.has_size(@proposal.size)

  @proposal = toward(centroid(@vertices[..@vertices.size - 1]), @worst().position, -reach)
  @move = move
}

fn Simplex.worst(self) -> read Vertex { @vertices[@vertices.size - 1] }

fn insert_by_cost(edit vertices: List<Vertex>, take vertex: Vertex) {
  vertices.insert(vertices.partition_point(other => other.cost <= vertex.cost), vertex)
}

// This averages offsets from the first vertex, so that large coordinates don't overflow a sum, and
// a coordinate that all the vertices share comes out exactly.
fn centroid(vertices: [Vertex]) -> Position {
  proved require not vertices.is_empty() and have_size(vertices, vertices[0].position.size)

  first = vertices[0].position
  List.filled_by(first.size, i => {
    var offset = 0.0
    for vertex in vertices {
      offset += (vertex.position[i] - first[i]) / F64(vertices.size)
    }

    first[i] + offset
  })
}

fn toward(from: [F64], to: [F64], fraction: F64) -> Position {
  proved require from.size == to.size

  List.filled_by(from.size, i => from[i] + fraction * (to[i] - from[i]))
}

// Between neighbouring floats, this picks `best`. Rounding could pick the other one every time, and
// the simplex would then keep shrinking in its other dimensions, without searching them.
fn halfway(best: [F64], other: [F64]) -> Position {
  proved require best.size == other.size

  middle = toward(best, other, 0.5)
  List.filled_by(best.size, i => if middle[i] == other[i] { best[i] } else { middle[i] })
}

spec fn have_size(vertices: [Vertex], size: Int) -> Bool {
  every vertex in vertices { vertex.position.size == size }
}

spec fn Move.has_size(self, size: Int) -> Bool {
  match self {
    :fill(waiting) => every position in waiting { position.size == size }
    :expand(reflection) | :contract_outside(reflection) => reflection.position.size == size
    :reflect | :contract_inside => true
  }
}

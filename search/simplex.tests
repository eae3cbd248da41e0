// The corners (0, 0), (4, 0) and (0, 4) cost 1, 2 and 3, so the first reflection is (4, -4).
fn triangle_after(costs: [F64]) -> Simplex {
  var simplex = Simplex.new(Vertex { position: [0.0, 0.0], cost: 1.0 }, [[4.0, 0.0], [0.0, 4.0]])
  simplex.tell(2.0)
  simplex.tell(3.0)
  for cost in costs { simplex.tell(cost) }
  simplex
}

test "the reflection's cost decides the next move" {
  expect triangle_after([]).proposal == [4.0, -4.0]
  expect triangle_after([0.5]).proposal == [6.0, -8.0]  // Expand.
  expect triangle_after([each(1.0, 1.5)]).proposal == [0.0, -4.0]  // Accept, and reflect again.
  expect triangle_after([each(2.0, 2.5)]).proposal == [3.0, -2.0]  // Contract outside.
  expect triangle_after([each(3.0, F64.infinity())]).proposal == [1.0, 2.0]  // Contract inside.
}

test "its width in each dimension is measured from the best vertex" {
  // The best vertex is then (6, -8), and the others are (0, 0) and (4, 0).
  simplex = triangle_after([0.5, 0.25])
  expect simplex.width(0) == 6.0 and simplex.width(1) == 8.0
}

test "once it's flattened in a dimension, it only moves in the others" {
  var simplex = triangle_after([])
  simplex.flatten(1)
  expect simplex.proposal == [4.0, 0.0]
  for _ in 0..3 {
    simplex.tell(each(0.5, 1.5, 2.5, 9.0))
    expect simplex.proposal[1] == 0.0 and simplex.width(1) == 0.0
  }
}

test "it isn't flattened in the middle of a move" {
  var simplex = triangle_after([each(0.5, 2.5, 9.0)])
  proposal = simplex.proposal
  simplex.flatten(1)
  expect simplex.proposal == proposal and simplex.width(1) == 4.0
}

test "a failed contraction shrinks the simplex toward its best vertex" {
  expect triangle_after([each(2.5, 9.0), 3.0]).proposal == [2.0, 0.0]
  expect triangle_after([each(2.5, 9.0), 3.0, 0.0]).proposal == [0.0, 2.0]
}

test "a simplex hasn't collapsed while it's in the middle of a move" {
  expect triangle_after([]).has_collapsed([99.0, 99.0])
  expect not triangle_after([]).has_collapsed(each([99.0, 3.9], [3.9, 99.0]))
  expect not triangle_after([0.5]).has_collapsed([99.0, 99.0])
  expect not triangle_after([9.0, 9.0]).has_collapsed([99.0, 99.0])
}

// Hands out prepared costs, and then zeros, and notes the positions that they were for.
type Script { costs: List<F64>, asked: List<Position> = [] }

fn Script.evaluate(edit self, position: Position) -> Vertex {
  cost = @costs.get(@asked.size) else 0.0
  @asked.push(position)
  Vertex { position, cost }
}

// The method as the papers write it: one loop, which sorts the vertices on each pass.
fn textbook(edit script: Script, corners: [Position]) {
  n = corners.size - 1
  (chi, gamma) = if n <= 2 { (2.0, 0.5) } else { (1.0 + 2.0 / F64(n), 0.75 - 1.0 / F64(2 * n)) }
  var all = corners.map(corner => script.evaluate(corner))
  while script.asked.size < script.costs.size {
    all.sort_by(vertex => vertex.cost)
    centre = List.filled_by(n, i => all[..n].sum(vertex => vertex.position[i]) / F64(n))
    worst = all[n]
    reflected = script.evaluate(blend(centre, worst.position, -1.0))
    if all[0].cost <= reflected.cost < all[n - 1].cost {
      all[n] = reflected
    } else if reflected.cost < all[0].cost {
      expanded = script.evaluate(blend(centre, reflected.position, chi))
      all[n] = if expanded.cost < reflected.cost { expanded } else { reflected }
    } else {
      is_outside = reflected.cost < worst.cost
      target = if is_outside { reflected } else { worst }
      inner = script.evaluate(blend(centre, target.position, gamma))
      if inner.cost < target.cost or (is_outside and inner.cost == target.cost) {
        all[n] = inner
      } else {
        for i in 1..=n {
          all[i] = script.evaluate(blend(all[0].position, all[i].position, 0.5))
        }
      }
    }
  }
}

fn blend(a: Position, b: Position, share_of_b: F64) -> Position {
  List.filled_by(a.size, i => (1.0 - share_of_b) * a[i] + share_of_b * b[i])
}

type Dimensions = Int where 1 <= it <= 5

// With so few costs, ties are common. The last one stands for infinity.
type Level = Int where 0 <= it <= 7

test "it asks for the textbook's positions, whatever the costs" (
  n: Dimensions,
  levels: [Level; 40],
) {
  costs = levels.map(level => if level == 7 { F64.infinity() } else { F64(level) })
  corners = List.filled_by(n + 1, k => List.filled_by(n, i => if i + 1 == k { 2.0 } else { 1.0 }))
  var script = Script { costs }
  textbook(edit script, corners)

  var simplex = Simplex.new(Vertex { position: corners[0], cost: costs[0] }, corners[1..])
  for turn in 1..costs.size {
    for i in 0..n {
      expect simplex.proposal[i].is_near(script.asked[turn][i], 1e-9)
    }

    simplex.tell(costs[turn])
  }
}

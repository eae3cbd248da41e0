// Notices when a simplex is crawling: it keeps moving, but neither grows nor collapses. In a narrow
// valley, rounding to settings can spoil every expansion. The limits here were found by experiment.

import ./descent { Descent }
import ./floats { is_within, is_within_one_float }

// A simplex is steady in a dimension until its width there grows or shrinks by this factor.
const steady_factor = 4.0

// It's crawling if it travels more than this many widths in a dimension where it's steady.
const most_steady_widths = 16.0

// A long, thin one can creep sideways without getting that far. So if it has been steady in every
// dimension for this many moves for each vertex, it's overdue, and any travel at all is crawling.
const most_steady_moves_per_vertex = 32

// Where the simplex was in one dimension, and how wide, when it was last unsteady there.
type Mark { coordinate: F64, width: F64 }

pub type CrawlWatch {
  // There's one for each dimension.
  pub readonly marks: List<Mark>,
  // How many moves the simplex has made since any mark was set.
  steady_moves: Size = 0,
}

pub fn CrawlWatch.new(descent: Descent) -> CrawlWatch {
  claim result.marks.size == descent.dimensions.size

  CrawlWatch { marks: descent.dimensions.map(each => Mark { coordinate: each.home, width: 0.0 }) }
}

// Notes where a move has left the simplex, and returns whether it's crawling. This does nothing
// while a move is under way.
pub fn CrawlWatch.note_move(edit self, descent: Descent) -> Bool {
  proved require @marks.size == descent.dimensions.size

  claim @marks.size == old @marks.size

  position = descent.simplex.best_position() else return false
  is_overdue = @steady_moves >= most_steady_moves_per_vertex * (position.size + 1)
  if not is_overdue { @steady_moves += 1 }

  for i, coordinate in position {
    width = max(descent.simplex.width(i), descent.dimensions[i].axis.parameter.notch else 0.0)
    mark = @marks[i]
    if not (mark.width / steady_factor <= width <= mark.width * steady_factor) {
      @marks[i] = Mark { coordinate, width }
      @steady_moves = 0
      continue
    }

    if not is_within(coordinate, mark.coordinate, most_steady_widths * mark.width) { return true }
    if is_overdue and not is_within_one_float(coordinate, mark.coordinate) { return true }
  }

  false
}

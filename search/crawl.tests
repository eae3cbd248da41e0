import ./parameter { Parameter }
import ./trial { Trial }

// A simplex in one dimension that has just been built, with its best vertex at `start`.
fn simplex_at(start: F64, width: F64 = 1.0) -> Descent {
  parameters = [Parameter { start, step: width }]
  var descent = Descent.around(Trial([start], 0.0), parameters) else panic("it's free")
  descent.tell(1.0)
  descent
}

fn watch_after(steady_moves: Size) -> CrawlWatch {
  var watch = CrawlWatch(simplex_at(0.0))
  for _ in 0..=steady_moves { expect not watch.note_move(simplex_at(0.0)) }
  watch
}

test "a steady simplex is crawling once it has travelled more than 16 widths" {
  var watch = watch_after(0)
  width = each(0.25, 1.0, 4.0)
  expect not watch.note_move(simplex_at(16.0, width))
  expect watch.note_move(simplex_at(16.125, width))
}

test "one that grows or shrinks isn't crawling, however far it has travelled" {
  var watch = watch_after(each(0, 64))
  width = each(0.24, 4.1)
  expect not watch.note_move(simplex_at(1000.0, width))
  expect not watch.note_move(simplex_at(1001.0, width))
}

test "after 32 steady moves for each vertex, any travel is crawling, but staying put isn't" {
  var watch = watch_after(63)
  expect not watch.note_move(simplex_at(0.1))
  expect not watch.note_move(simplex_at(each(0.0, 5e-324)))
  expect watch.note_move(simplex_at(0.1))
}

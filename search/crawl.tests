// It's at 0 and one unit wide, in one dimension.
fn watch_after(steady_moves: Size) -> CrawlWatch {
  var watch = CrawlWatch([0.0])
  for _ in 0..=steady_moves { expect not watch.note_move([0.0], _ => 1.0) }
  watch
}

test "a steady simplex is crawling once it has travelled more than 16 widths" {
  var watch = watch_after(0)
  width = each(0.25, 1.0, 4.0)
  expect not watch.note_move([16.0], _ => width) and watch.note_move([16.1], _ => width)
}

test "one that grows or shrinks isn't crawling, however far it has travelled" {
  var watch = watch_after(each(0, 64))
  width = each(0.24, 4.1)
  expect not watch.note_move([1000.0], _ => width) and not watch.note_move([1001.0], _ => width)
}

test "after 32 steady moves for each vertex, any travel is crawling, but staying put isn't" {
  var watch = watch_after(63)
  expect not watch.note_move([0.1], _ => 1.0)
  expect not watch.note_move([each(0.0, 5e-324)], _ => 1.0) and watch.note_move([0.1], _ => 1.0)
}

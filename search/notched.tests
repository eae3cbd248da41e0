// No search is known to get there by itself.
test "a simplex that's spent counts as collapsed, once the neighbours have been tried" {
  start = Trial([0.0], 0.0)
  parameters = [Parameter { start: 0.0, step: 9.0, notch: 1.0 }]
  var history = History()
  history.add(start)

  var notched = NotchedDescent.around(start, parameters, history, 0.0) else panic("it's free")
  notched.is_spent = true
  notched.find_untried(start, history, 0.0)
  for neighbour in [-1.0, 1.0] {
    expect not notched.has_collapsed(0.0) and notched.proposal() == [neighbour]
    history.add(Trial([neighbour], 1.0))
    notched.tell(1.0, start, history, 0.0)
  }

  expect notched.has_collapsed(0.0)
}

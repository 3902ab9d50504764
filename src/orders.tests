test "tufts that counted before their order was kept go by number, ahead of those that were put last" {
  var order = TuftOrder(), tufts = Map<TuftNumber, Tally>()
  for tuft in [10, 1, 5, 7, 9] { tufts[tuft] = Tally() }
  order.put_last(7)
  order.put_last(1)
  expect order.arrange(tufts).map(tuft => tuft.key) == [5, 9, 10, 7, 1]
}

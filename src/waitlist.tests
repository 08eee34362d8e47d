test "rank only decides among those that are available" {
  var list = Waitlist()
  list.add(1, rank: 0, from: 9)
  list.add(2, rank: 1, from: 5)
  list.add(3, rank: 2, from: 2)
  expect list.next_time() == 2
  expect list.choose(5) == 2
  expect list.next_time() == 5
  expect list.choose(8) == 3
  expect list.next_time() == 9
  expect list.choose(9) == 1
  expect list.next_time() is none
}

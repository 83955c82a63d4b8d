fn tally_of(installment: [Int]) -> Tally {
  var tally = Tally(Set.of(installment), 3)
  tally.count(Share { size: 1000, holders: [0, 1] })
  tally.count(Share { size: 200, holders: [1, 2] })
  tally.count(Share { size: 30, holders: [2] })
  tally
}

test "by itself, a project adds every file that it has" {
  expect tally_of([]).total == 0 and tally_of([]).extra == [1000, 1200, 230]
}

test "a file that the installment already has costs nothing more" {
  expect tally_of([0]).total == 1000 and tally_of([0]).extra == [0, 200, 230]
  expect tally_of([0, 1, 2]).total == 1230
}

test "a budget may be met exactly" {
  expect tally_of([0]).has_room_for(1, 1200)
  expect not tally_of([0]).has_room_for(1, 1199)
}

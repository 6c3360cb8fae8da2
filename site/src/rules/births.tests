test "an odd young one is a daughter, and the next is a son" {
  var births = Births {}
  expect births.next(10, 70) == Litter { daughters: 4, sons: 3 }
  expect births.next(10, 80) == Litter { daughters: 4, sons: 4 }
  expect births.next(1, 100) == Litter { daughters: 0, sons: 1 }
}

test "one mare at 40% has four foals in ten years" {
  var births = Births {}
  expect List.filled_by(10, _ => births.next(1, 40).heads()).sum() == 4
}

test "a young male is no sire, but one can be borrowed" {
  breeding = Breeding { age: 2, rate: 60, rate_after_dzud: 30, borrows_sire: false }
  with_yearling = Flock { males: [0, 1, 0, 0, 0, 0] }
  expect not breeding.has_sire(with_yearling)
  expect breeding.has_sire(with_yearling.a_year_on(0, 0))
  expect Breeding { ..breeding, borrows_sire: true }.has_sire(Flock {})
}

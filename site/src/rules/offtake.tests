const mixed = Flock { females: [4, 3, 5, 0, 2, 1], males: [4, 2, 1, 1, 0, 0] }
const by_head = Weights { grown: 1, young: 1 }
const nothing = Protected { females: 0, males: 0 }

test "grown males go first, and then the oldest females" {
  var flock = mixed
  gone = let_go(edit flock, 4, by_head, nothing, 2)
  expect gone == Flock { females: [0, 0, 0, 0, 1, 1], males: [0, 0, 1, 1, 0, 0] }
  expect flock == Flock { females: [4, 3, 5, 0, 1, 0], males: [4, 2, 0, 0, 0, 0] }
}

test "young males go once the grown animals are down to the protected stock" {
  var flock = mixed
  gone = let_go(edit flock, 8, by_head, Protected { females: 6, males: 1 }, 2)
  expect gone == Flock { females: [0, 0, 0, 0, 1, 1], males: [4, 1, 0, 1, 0, 0] }
}

test "young females stand in for missing mothers, and the nearest to breeding stay" {
  var flock = mixed
  _ = let_go(edit flock, 1000, by_head, Protected { females: 12, males: 1 }, 2)
  expect flock == Flock { females: [1, 3, 5, 0, 2, 1], males: [0, 0, 1, 0, 0, 0] }
}

test "a part of an animal's weight takes the whole animal" {
  var flock = mixed
  gone = let_go(edit flock, 61, Weights { grown: 60, young: 30 }, nothing, 2)
  expect gone.heads() == 2
}

test "none go when none have to" {
  var flock = mixed
  expect let_go(edit flock, each(0, -5), by_head, nothing, 2) == Flock {}
  expect flock == mixed
}

test "none go once the next would count for nothing" {
  var flock = mixed
  expect let_go(edit flock, 1000, Weights { grown: 0, young: 5 }, nothing, 2) == Flock {}
  expect let_go(edit flock, 1000, Weights { grown: 5, young: 0 }, nothing, 2).heads() == 10

  // No grown animal is left to stand in the way of the young.
  expect let_go(edit flock, 6, Weights { grown: 0, young: 5 }, nothing, 2)
    == Flock { males: [2, 0, 0, 0, 0, 0] }
}

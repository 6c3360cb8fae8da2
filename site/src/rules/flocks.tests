const flock = Flock { females: [1, 2, 3, 4, 5, 6], males: [10, 20, 0, 0, 0, 30] }

test "an animal is grown from the breeding age on" {
  expect flock.heads() == 81
  expect (flock.young(2), flock.grown(2)) == (33, 48)
  expect (flock.young(5), flock.grown(5)) == (45, 36)
}

test "a year on, the two oldest ages are one" {
  expect flock.a_year_on(7, 8)
    == Flock { females: [7, 1, 2, 3, 4, 11], males: [8, 10, 20, 0, 0, 30] }
}

test "animals leave from their own age and sex" {
  gone = Flock { females: [0, 2, 0, 0, 0, 1], males: [3, 0, 0, 0, 0, 0] }
  expect flock.without(gone) == Flock { females: [1, 0, 3, 4, 5, 5], males: [7, 20, 0, 0, 0, 30] }
}

const losses = Losses {
  ordinary_fed: 2,
  ordinary_unfed: 10,
  dzud_fed: 20,
  dzud_unfed: 60,
  first_winter: 50,
}

test "losses run from the fed figure to the unfed one" {
  expect losses.rate(:ordinary, 100) == 200
  expect losses.rate(:ordinary, 0) == 1000
  expect losses.rate(:dzud, 75) == 3000
}

test "figures that are the wrong way round don't reward starving" {
  expect Losses { ..losses, dzud_unfed: 5 }.rate(:dzud, 0) == 2000
}

test "animals in their first winter die at a higher rate" {
  var rounding = Rounding {}
  flock = Flock { females: [100, 100, 0, 0, 0, 10], males: [10, 0, 0, 5, 0, 0] }
  expect deaths(flock, losses, :dzud, 100, edit rounding)
    == Flock { females: [60, 20, 0, 0, 0, 2], males: [6, 0, 0, 1, 0, 0] }
}

test "hay that's nearly enough isn't called enough" {
  expect (cover(999, 1000), cover(1000, 1000), cover(0, 0), cover(0, 1)) == (99, 100, 100, 0)
}

test "the herd eats what it needs, or else all that there is" {
  expect Haystack { stored: 900, needed: 600 }.left() == 300
  expect Haystack { stored: 900, needed: 2000 }.eaten() == 900
}

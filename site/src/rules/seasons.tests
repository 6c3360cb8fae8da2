import ./fixtures { round_stock }
import ./offtake { Protected }

fn first_year(stock: Stock, winter: Winter, allowance: Int, thinning: Percent = 0) -> FlockYear {
  var remainders = Remainders {}
  live_a_year(stock.census.flock(), stock, winter, 100, allowance, thinning, edit remainders)
}

test "an ordinary year, worked by hand" {
  year = first_year(round_stock, :ordinary, 1100)

  // A tenth die, which leaves 54 of the 60 females who were two or more.
  expect year.died == Flock { females: [2, 2, 2, 2, 1, 1], males: [2, 1, 0, 1, 0, 0] }
  expect (year.mothers, year.born) == (54, 54)
  expect year.eaten == Flock { males: [0, 0, 0, 0, 6, 0] }

  // 84 grown and 90 young graze 129 sheep units, which is 19 too many.
  expect year.planned() == Flock { females: [0, 0, 0, 0, 0, 9], males: [0, 0, 7, 0, 3, 0] }
  expect year.closing == Flock { females: [27, 18, 18, 18, 18, 9], males: [27, 18, 2, 0, 0, 0] }
}

test "after a dzud there are fewer mothers, and fewer young for each" {
  year = first_year(round_stock, :dzud, 1100)
  expect (year.died.heads(), year.mothers, year.born, year.planned().heads()) == (42, 42, 21, 0)
}

test "with no pasture at all, the protected stock is still kept" {
  year = first_year(round_stock, :ordinary, 0)
  expect year.closing == Flock { females: [0, 0, 18, 18, 4, 0], males: [0, 0, 2, 0, 0, 0] }
}

test "the household goes without before it eats the protected stock" {
  // There are 63 males by autumn.
  stock = Stock { ..round_stock, protected: Protected { females: 500, males: 61 } }
  expect first_year(stock, :ordinary, 0).eaten == Flock { males: [2, 0, 0, 0, 0, 0] }
}

test "females a year short of the breeding age bear nothing" {
  var stock = round_stock
  stock.census.females = [50, 50, 0, 0, 0, 0]
  expect first_year(stock, :ordinary, 5000).born == 0
  stock.breeding.age = 1
  expect first_year(stock, :ordinary, 5000).born == 45
}

test "nothing is born without a grown male" {
  var stock = round_stock
  stock.census.males = [20, 10, 0, 0, 0, 0]
  expect first_year(stock, :ordinary, 5000).born == 0
}

test "thinning takes its part of what the usual sales leave, rounded down and in the usual order" {
  // They leave the 155 of the ordinary year above. 23 of the 63 grown females aren't protected, and
  // both of the grown males are.
  year = first_year(round_stock, :ordinary, 1100, thinning: 25)
  expect year.after_usual == first_year(round_stock, :ordinary, 1100).closing
  expect year.thinned == Flock { females: [0, 0, 0, 0, 14, 9], males: [15, 0, 0, 0, 0, 0] }
  expect year.planned() == Flock { females: [0, 0, 0, 0, 14, 18], males: [15, 0, 7, 0, 3, 0] }
  expect (year.closing.heads(), year.allowance) == (155 - 38, 1100)
}

test "a flock that's well within its allowance is thinned too" {
  year = first_year(round_stock, :ordinary, 5000, thinning: 10)
  expect (year.usual.heads(), year.thinned.heads(), year.closing.heads()) == (0, 17, 157)
}

test "thinning stops at the protected stock" {
  year = first_year(round_stock, :ordinary, each(0, 1100, 5000), thinning: each(80, 100))
  expect year.closing == Flock { females: [0, 0, 18, 18, 4, 0], males: [0, 0, 2, 0, 0, 0] }
}

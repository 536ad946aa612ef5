import random
import ./tests/helpers { numbers }

test "every small design is balanced, with each item in the right number of distinct pools" {
  var rng = random.new(1)
  for item_count in 1..=9 {
    items = numbers(item_count)
    for pools_per_item in 1..=4 {
      places = item_count * pools_per_item
      for pool_count in pools_per_item..=places {
        pools = draw(items, pools_per_item, pool_count, edit rng)
        expect pools.size == pool_count
        expect pools.sum(pool => pool.size) == places
        expect items.all(item => pools.count(pool => pool.has(item)) == pools_per_item)
        expect pools.all(a => pools.all(b => a.size <= b.size + 1))
      }
    }
  }
}

fn drawn_from(seed: Int) -> List<List<Int>> {
  var rng = random.new(seed)
  draw(numbers(100), 3, 20, edit rng)
}

test "the random numbers decide the design" {
  expect drawn_from(1) == drawn_from(1)
  expect drawn_from(1) != drawn_from(2)
}

// There are 5 pools of 4, so one of them spans the shuffle. Each has 6 of the 45 pairs, which makes
// 2,000 meetings for a pair in 3,000 designs, give or take about 35.
test "no two items meet more often than others" {
  var rng = random.new(1), meetings = Map<(Int, Int), Int>()
  for _ in 0..3000 {
    for pool in draw(numbers(10), 2, 5, edit rng) {
      for a in pool {
        for b in pool {
          if a < b { meetings.increment((a, b)) }
        }
      }
    }
  }

  expect meetings.size == 45
  expect meetings.all((_, count) => 1850 <= count <= 2150)
}

// Items that share all their pools can't be told apart. With 40 pools and 4 for each item, chance
// gives about a tenth of 1,000 items such a twin, and a pass that wasn't reshuffled gives far more.
test "few items share all their pools with another" {
  var rng = random.new(1), pools_of = List.filled(1000, List<Int>())
  for index, pool in draw(numbers(1000), 4, each(39, 40, 41), edit rng) {
    for item in pool { pools_of[item].push(index) }
  }

  expect Set.of(pools_of).size >= 920
}

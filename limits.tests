import ./tests/helpers { roomy }

test "a pool is sized to hold half a fault" {
  expect roomy.first_pool_count(1000, 5, blanks: 0) == 40
  expect roomy.first_pool_count(1000, 1, blanks: 0) == 8
}

test "the limits override that size" {
  expect Limits { ..roomy, max_pool_size: 32 }.first_pool_count(1000, 5, blanks: 0) == 125
  expect Limits { ..roomy, max_pool_size: 33 }.first_pool_count(1000, 5, blanks: 0) == 122
  expect Limits { ..roomy, max_pools: 25 }.first_pool_count(1000, 5, blanks: 0) == 25
}

test "blanks take their places out of max_pools, and only matter if that's short" {
  expect Limits { ..roomy, max_pools: 25 }.first_pool_count(1000, 5, blanks: 3) == 22
  expect Limits { ..roomy, max_pools: 42 }.first_pool_count(1000, 5, blanks: 3) == 39
  expect Limits { ..roomy, max_pools: each(43, none) }.first_pool_count(1000, 5, blanks: 3) == 40
}

test "an item has enough distinct pools to enter, even if no faults are expected" {
  expect roomy.first_pool_count(1000, 0, blanks: 0) == 4
}

test "no pool is left empty, however many faults are expected" {
  expect roomy.first_pool_count(10, each(5, 10, Size.largest()), blanks: 0) == 40
  expect roomy.first_pool_count(0, 5, blanks: 0) == 0
}

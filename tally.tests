test "each pass counts once for each of its members, even if it's just like another" {
  passes = passes_in([
    PoolResult<Int> { members: [0, 1, 1], outcome: :passed },
    PoolResult<Int> { members: [0, 2, 0], outcome: :passed },
    PoolResult<Int> { members: [0, 2, 0], outcome: :passed },
    PoolResult<Int> { members: [0, 1, 3], outcome: :failed },
  ])

  expect passes == Map.of_pairs([
    (0, Tally { count: 3, latest: 2 }),
    (1, Tally { count: 1, latest: 0 }),
    (2, Tally { count: 2, latest: 2 }),
  ])

  expect count_for(passes, 0) == 3 and count_for(passes, 3) == 0
}

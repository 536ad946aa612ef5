// The caller's limits, and the number of first-round pools that they lead to. Importers get
// each `pub` method of Limits along with the type, so those that run are `internal`.

pub type Positive = Int where it >= 1

// The number of empty pools that end each round, as a check for contamination.
pub type Blanks = Int where 0 <= it <= 100

pub data Limits {
  // Each item enters exactly this many pools in the first round.
  pools_per_item: Positive,

  // These two hold in every round. Blanks are tested too, so they count toward max_pools.
  max_pool_size: Positive,
  max_pools: Positive? = none,
}

pub spec fn Limits.allow_round_of(self, pool_count: Int) -> Bool {
  if @max_pools is some(most) { pool_count <= most } else { true }
}

// Whether this many pools have room for the items, each in distinct pools.
pub spec fn Limits.have_room(self, item_count: Int, pool_count: Int) -> Bool {
  item_count * @pools_per_item <= pool_count * @max_pool_size
    and (item_count == 0 or pool_count >= @pools_per_item)
}

// Whether max_pools has room for a first round with its blanks. With no items there's no round.
pub spec fn Limits.fit_first_round(self, item_count: Int, blanks: Int) -> Bool {
  if item_count > 0 and @max_pools is some(most) { @have_room(item_count, most - blanks) }
}

// Whether a Size can count the pools' members. It doesn't say that there's memory for them.
internal fn Limits.can_count(self, item_count: Size) -> Bool {
  claim result == (item_count * @pools_per_item <= Size.largest())

  item_count.checked_mul(@pools_per_item) is some(places) and Size.of(places) is not none
}

internal fn Limits.fewest_pools(self, item_count: Size) -> Size {
  require @can_count(item_count)

  claim @have_room(item_count, result) and not @have_room(item_count, result - 1)
  claim result <= item_count * @pools_per_item

  if item_count == 0 { return 0 }
  max((item_count * @pools_per_item).ceil_div(@max_pool_size), @pools_per_item)
}

// Aims for half a fault in each pool, so that about 60% of them pass. Larger pools mostly fail and
// clear little, and smaller ones cost more tests than they save in later rounds. The count
// doesn't include the blanks, but leaves room for them.
internal fn Limits.first_pool_count(
  self,
  item_count: Size,
  expected_faults: Size,
  blanks: Blanks,
) -> Size {
  require @can_count(item_count)

  claim @have_room(item_count, result) and result <= item_count * @pools_per_item
  claim @allow_round_of(result + blanks) == @allow_round_of(@fewest_pools(item_count) + blanks)

  ideal = min(2 * expected_faults, item_count) * @pools_per_item
  allowed = if @max_pools is some(most) { min(ideal, most - blanks) } else { ideal }
  max(allowed, @fewest_pools(item_count))
}

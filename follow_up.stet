// Plans the next round. Each unresolved item goes in one pool, whose size is capped by the failed
// pools that it was in: items from the smallest are tested alone, and the rest in larger pools.

import ./decode { Verdicts }
import ./design { times_dealt }
import ./evidence { Allowances, PoolResult, distinct, is_convicted, is_unresolved, suspects_in }
import ./limits { Blanks, Limits, Positive }

// Maps each unresolved item to the size of the largest pool that it may join.
type Caps<Item: Key + Copy + Owned> = Map<Item, Positive>

// Whether the pool is at most half the number of suspects in each failed pool that one of its
// members was in. If it passes it counts toward clearing them, and if it fails it halves the
// search.
pub spec fn narrows<Item: Key + Copy + Owned>(
  pool: [Item],
  results: [PoolResult<Item>],
  allowances: Allowances,
) -> Bool {
  every member in pool { is_narrow_for(member, pool.size, results, allowances) }
}

spec fn is_narrow_for<Item: Key + Copy + Owned>(
  item: Item,
  size: Int,
  results: [PoolResult<Item>],
  allowances: Allowances,
) -> Bool {
  every earlier in results { halves(results, allowances, earlier, item, size) }
}

spec fn halves<Item: Key + Copy + Owned>(
  results: [PoolResult<Item>],
  allowances: Allowances,
  earlier: PoolResult<Item>,
  item: Item,
  size: Int,
) -> Bool {
  if earlier.outcome is :failed and earlier.members.has(item) {
    size <= max(suspects_in(results, allowances, earlier).size / 2, 1)
  }
}

// Whether each member of each pool has the verdict that the results give it.
spec fn are_verdicts_on<Item: Key + Copy + Owned>(
  verdicts: Verdicts<Item>,
  results: [PoolResult<Item>],
  allowances: Allowances,
) -> Bool {
  every pool in results {
    every member in pool.members {
      verdicts.faulty.has(member) == is_convicted(results, allowances, member)
        and verdicts.unresolved.has(member) == is_unresolved(results, allowances, member)
    }
  }
}

// Returns the pools of items, and leaves room after them for the blanks.
// If this were `pub`, each importer's release would have to prove the `require` for its own items.
internal fn plan<Item: Key + Copy + Owned>(
  verdicts: Verdicts<Item>,
  results: [PoolResult<Item>],
  allowances: Allowances,
  expected_faults: Size,
  limits: Limits,
  blanks: Blanks,
) -> List<List<Item>> {
  proved require are_verdicts_on(verdicts, results, allowances)
  proved require verdicts.unresolved.is_empty() or limits.allow_round_of(1 + blanks)

  claim every pool in result {
    1 <= pool.size <= limits.max_pool_size and narrows(pool, results, allowances)
  }

  claim every pool in result {
    every item in pool { verdicts.unresolved.has(item) and pool.count_of(item) == 1 }
  }

  claim every item in verdicts.unresolved {
    entered = result.count(pool => pool.has(item))
    entered == 1 or (entered == 0 and limits.max_pools == result.size + blanks)
  }

  claim result.is_empty() or limits.allow_round_of(result.size + blanks)
  claim result.is_empty() == verdicts.unresolved.is_empty()

  item_count = verdicts.cleared.size + verdicts.faulty.size + verdicts.unresolved.size
  faults = max(max(expected_faults, verdicts.faulty.size), 1)
  largest = min(half(item_count / faults), limits.max_pool_size)
  caps = caps_after(results, allowances, verdicts, largest)
  queue = caps.entry_list().sorted_by(entry => entry.value)

  // The queue has each unresolved item once, since they're the Map's keys.
  proof permutation_map(queue, caps.entry_list(), entry => entry.key)
  prove every item: Item { caps.keys().count_of(item) == Int(caps.has(item)) }
  prove every item: Item {
    queue.map(entry => entry.key).count_of(item) == Int(verdicts.unresolved.has(item))
  }

  round = cut_into_pools(queue, limits, blanks)

  // No pool has an item twice, so counting its pools is the same as counting how often it's dealt.
  prove every pool in round {
    every item: Item { pool.count_of(item) <= 1 }
  }

  prove every item in verdicts.unresolved {
    round.count(pool => pool.has(item)) == times_dealt(round, item)
  }

  round
}

// The queue has the lowest caps first, so a pool's first member sets its size. If the round fills
// up, the items with the highest caps wait for a later one.
fn cut_into_pools<Item: Key + Copy + Owned>(
  queue: [MapEntry<Item, Positive>],
  limits: Limits,
  blanks: Blanks,
) -> List<List<Item>> {
  spec items = queue.map(entry => entry.key)

  proved require queue.is_empty() or limits.allow_round_of(1 + blanks)
  proved require every i in 0..queue.size {
    every j in 0..i { queue[j].value <= queue[i].value }
  }

  claim every pool in result {
    pool.size >= 1 and every item in pool {
      any entry in queue { entry.key == item and pool.size <= entry.value }
    }
  }

  claim every pool in result {
    every item: Item { pool.count_of(item) <= items.count_of(item) }
  }

  claim every item: Item { times_dealt(result, item) <= items.count_of(item) }
  claim limits.max_pools == result.size + blanks
    or every item: Item { times_dealt(result, item) == items.count_of(item) }
  claim result.is_empty() or limits.allow_round_of(result.size + blanks)
  claim result.is_empty() == queue.is_empty()

  var pools = List<List<Item>>(), start = 0
  while start < queue.size and limits.max_pools != pools.size + blanks {
    invariant every item: Item { times_dealt(pools, item) == items[..start].count_of(item) }

    size = min(queue[start].value, queue.size - start)
    pools.push(queue[start..start + size].map(entry => entry.key))
    start += size
  }

  pools
}

// A pool should hold about half a fault, as in the first round. So if one of some number of items
// is thought to be faulty, each may join a pool of half that number.
fn caps_after<Item: Key + Copy + Owned>(
  results: [PoolResult<Item>],
  allowances: Allowances,
  verdicts: Verdicts<Item>,
  largest: Positive,
) -> Caps<Item> {
  proved require are_verdicts_on(verdicts, results, allowances)

  claim every item: Item { result.has(item) == verdicts.unresolved.has(item) }
  claim every item, cap in result {
    cap <= largest and is_narrow_for(item, cap, results, allowances)
  }

  faulty = Set.of(verdicts.faulty)
  var caps = Caps<Item>()
  for item in verdicts.unresolved { caps[item] = largest }
  for at, pool in results {
    // Caps only fall, so one that's narrow enough for an earlier result stays so.
    invariant every item, cap in caps {
      cap <= largest
        and every earlier in results[..at] { halves(results, allowances, earlier, item, cap) }
    }

    invariant every item: Item { caps.has(item) == verdicts.unresolved.has(item) }

    if pool.outcome is :passed { continue }
    in_doubt = pool.members.filter(member => caps.has(member))
    if in_doubt.is_empty() { continue }

    // A failure that a known fault explains casts no suspicion on the other members. It still caps
    // them at half the whole pool, which is what limits how often an item is tested.
    is_explained = pool.members.any(member => faulty.has(member))
    suspects = count_distinct(if is_explained { pool.members } else { in_doubt })
    proof same_items_same_count(
      distinct(if is_explained { pool.members } else { in_doubt }),
      suspects_in(results, allowances, pool),
    )

    lower_caps(edit caps, in_doubt, half(suspects))
  }

  caps
}

// A member that's listed twice is still one item.
fn count_distinct<Item: Key + Copy + Owned>(members: [Item]) -> Size {
  claim result == distinct(members).size

  different = Set.of(members)
  proof same_items_same_count(different.keys(), distinct(members))
  different.size
}

proof fn same_items_same_count<Item: Exact>(a: [Item], b: [Item]) {
  require a.all_distinct(item => item), b.all_distinct(item => item)
  require (every item in a { b.has(item) }), (every item in b { a.has(item) })

  claim a.size == b.size

  pigeonhole(a, item => item, b)
  pigeonhole(b, item => item, a)
}

fn lower_caps<Item: Key + Copy + Owned>(edit caps: Caps<Item>, members: [Item], most: Positive) {
  claim every item: Item { caps.has(item) == (old caps).has(item) }
  claim every item, cap in caps {
    (old caps).get(item) is some(before)
      and cap <= before
      and (cap <= most or not members.has(item))
  }

  for member in members {
    if edit caps.get(member) is some(cap) { cap = min(cap, most) }
  }
}

// Rounds down, but not below an item by itself.
fn half(count: Int) -> Positive { max(count / 2, 1) }

// Draws the first round's pools, by dealing the items like a deck of cards that's reshuffled each
// time it runs out. Each pass through the deck puts every item in one more pool.

import random { Rng }

// Returns pool_count pools whose sizes differ by at most one, with each item in pools_per_item of
// them.
pub fn draw<Item: Key + Copy + Owned>(
  items: [Item],
  pools_per_item: Size,
  pool_count: Size,
  edit rng: Rng,
) -> List<List<Item>> {
  // The last limit lets a Size count the members of all the pools.
  require 1 <= pools_per_item <= pool_count <= items.size * pools_per_item <= Size.largest()

  claim result.size == pool_count
  claim every pool in result {
    is_even_share(pool.size, items.size * pools_per_item, pool_count)
  }

  claim every pool in result {
    every item: Item { pool.count_of(item) <= items.count_of(item) }
  }

  claim every item: Item {
    times_dealt(result, item) == pools_per_item * items.count_of(item)
  }

  places = items.size * pools_per_item
  var deck = copy items, dealt = 0, pools = List<List<Item>>()
  rng.shuffle(edit deck)

  // Each item has been dealt once in each finished pass, and once more if this pass has reached it.
  spec var passes = 0
  for index in 0..pool_count {
    invariant deck.size == items.size and 0 <= dealt <= deck.size
    invariant every item: Item { deck.count_of(item) == items.count_of(item) }
    invariant passes * items.size + dealt
      == index * (places / pool_count) + min(index, places % pool_count)

    invariant every item: Item {
      times_dealt(pools, item) == passes * items.count_of(item) + deck[..dealt].count_of(item)
    }

    size = places / pool_count + if index < places % pool_count { 1 } else { 0 }
    if dealt + size <= deck.size {
      pools.push(copy deck[dealt..dealt + size])
      dealt += size
    } else {
      pools.push(deal_across_shuffle(edit deck, dealt, size, edit rng))
      dealt += size - deck.size
      spec passes += 1
    }
  }

  pools
}

// Deals a pool that takes the rest of this pass and the start of the next. The items that it
// already holds are kept out of the shuffle until it's full, so that it can't get one twice.
fn deal_across_shuffle<Item: Key + Copy + Owned>(
  edit deck: [Item],
  dealt: Size,
  size: Size,
  edit rng: Rng,
) -> List<Item> {
  require dealt <= deck.size, deck.size - dealt < size <= deck.size

  claim result.size == size
  claim every item: Item { deck.count_of(item) == (old deck).count_of(item) }
  claim every item: Item { result.count_of(item) <= deck.count_of(item) }
  claim every item: Item {
    result.count_of(item)
      == (old deck)[dealt..].count_of(item) + deck[..dealt + size - deck.size].count_of(item)
  }

  var pool = copy deck[dealt..]
  missing = size - pool.size
  rng.shuffle(edit deck[..dealt])

  // The items that are about to be added lie apart from those that the pool already holds.
  prove deck == deck[..missing] + deck[missing..dealt] + pool
  pool.extend(deck[..missing])
  rng.shuffle(edit deck[missing..])
  pool
}

// Whether size is places / pool_count, rounded one way or the other.
pub spec fn is_even_share(size: Int, places: Int, pool_count: Int) -> Bool {
  (size - 1) * pool_count < places < (size + 1) * pool_count
}

pub spec fn times_dealt<Item: Exact>(pools: [List<Item>], item: Item) -> Int {
  pools.sum(pool => pool.count_of(item))
}

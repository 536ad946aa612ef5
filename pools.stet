// Finds a few faulty items among many by testing them in pools, where a pool fails if any of its
// members is faulty.

pub module

must not panic

import random { Rng }
import ./contradictions { are_all_contradictions, are_causes_marked }
import ./decode { Verdicts, are_all_overruled }
import ./design
import ./evidence {
  is_cleared, is_convicted, is_first_unknown, is_impossible, is_unresolved, names_only,
}
import ./follow_up { narrows }
import ./limits
import ./tally

pub type Limits = limits.Limits
pub type Positive = limits.Positive
pub type Blanks = limits.Blanks
pub type Allowance = evidence.Allowance
pub type Allowances = evidence.Allowances
pub type Contradiction = contradictions.Contradiction
pub type Outcome = evidence.Outcome
pub type PoolResult<Item: Key + Copy + Owned> = evidence.PoolResult<Item>

pub data Report<Item: Key + Copy + Owned> {
  // Each item is in exactly one of these three, which keep the order that the items were given in.
  cleared: List<Item>,
  faulty: List<Item>,
  unresolved: List<Item>,

  // The pools to test next, beginning with the items that have to go in the smallest ones, and
  // ending with the blanks. It's empty exactly when nothing is unresolved.
  next_round: List<List<Item>>,

  // The same list as a refusal would give. These ones are within the allowances, so none is a
  // cause.
  contradictions: List<Contradiction> = [],

  // The positions of the results that the verdicts show to be wrong, in rising order: each passed
  // pool with a faulty member, and each failed pool whose members are all cleared.
  overruled: List<Size> = [],
}

pub type SetupError =
  | duplicate_item(first: Size, second: Size)
  // The pools that are needed include the blanks.
  | too_few_pools(needed: Size, allowed: Positive)
  | too_large

SetupError is Shown {
  fn text(self) -> Text {
    match self {
      :duplicate_item(first, second) => "the items at {first} and {second} are the same"
      :too_few_pools(needed, allowed) =>
        "the first round needs {needed} pools, but max_pools is {allowed}"
      :too_large => "the number of items times pools_per_item is too large for any list"
    }
  }
}

// A position counts from 0, in the list of results that was given.
pub type ResultsError =
  // Guessing what a stranger is could blame the wrong item, as when a name is misspelled.
  | unknown_item(position: Size, member: Size)
  // Tests that err more than they're allowed can't be trusted, so there are no verdicts until the
  // results are put right. This lists every contradiction, and at least one of them is a cause.
  | contradictions(List<Contradiction>)

ResultsError is Shown {
  fn text(self) -> Text {
    match self {
      :unknown_item(position, member) =>
        "member {member} of result {position} isn't one of the items"
      :contradictions(found) => found
        .map(each => if each.is_cause { "{each}" } else { "{each} (within the allowances)" })
        .join("; ")
    }
  }
}

// A set of items to search, and the limits on testing them. It never changes, so the caller keeps
// the results, and is free to save or correct them.
pub type Screening<Item: Key + Copy + Owned> {
  pub readonly items: List<Item>,
  pub readonly expected_faults: Size,
  pub readonly limits: Limits,
  pub readonly allowances: Allowances,
  pub readonly blanks: Blanks,
} where limits.can_count(items.size)
  claim @items.all_distinct(item => item)
  claim @limits.fit_first_round(@items.size, @blanks)

// expected_faults only sets the sizes of the pools. A wrong guess costs tests, and never makes a
// verdict wrong.
pub fn Screening.new(
  items: [Item],
  expected_faults: Size,
  limits: Limits,
  allowances: Allowances = Allowances {},
  blanks: Blanks = 0,
) -> Screening<Item> fails SetupError {
  // A Size can count all the first round's members, and its pools along with the blanks.
  spec is_countable =
    limits.can_count(items.size) and limits.have_room(items.size, Size.largest() - blanks)

  claim succeeds
    == (items.all_distinct(item => item)
      and is_countable
      and limits.fit_first_round(items.size, blanks))
  claim if succeeds {
    result.items == items
      and result.expected_faults == expected_faults
      and result.limits == limits
      and result.allowances == allowances
      and result.blanks == blanks
  }

  claim if not items.all_distinct(item => item) {
    fails :duplicate_item(first, second) and is_first_repeat(items, first, second)
  }

  claim if items.all_distinct(item => item) and not is_countable { fails :too_large }

  // The number that's needed would be accepted as max_pools, and one fewer wouldn't.
  claim if fails and items.all_distinct(item => item) and is_countable {
    fails :too_few_pools(needed, allowed)
      and limits.max_pools == allowed
      and limits.have_room(items.size, needed - blanks)
      and not limits.have_room(items.size, needed - blanks - 1)
  }

  refuse_duplicates(items)
  if not limits.can_count(items.size) { fail :too_large }
  fewest = if items.is_empty() { 0 } else { limits.fewest_pools(items.size) + blanks }
  needed = Size.of(fewest) else fail :too_large
  if limits.max_pools is some(allowed) and needed > allowed { fail :too_few_pools(needed, allowed) }

  Screening { items, expected_faults, limits, allowances, blanks }
}

spec fn is_first_repeat<Item: Exact>(items: [Item], first: Int, second: Int) -> Bool {
  0 <= first < second < items.size
    and items[first] == items[second]
    and items[..second].all_distinct(item => item)
}

// Two items that are equal would share one verdict, though only one of them might be faulty.
fn refuse_duplicates<Item: Key + Copy + Owned>(items: [Item]) fails SetupError {
  claim succeeds == items.all_distinct(item => item)
  claim if fails {
    fails :duplicate_item(first, second) and is_first_repeat(items, first, second)
  }

  var positions = Map<Item, Size>()
  for second, item in items {
    invariant every key, at in positions { at < second and items[at] == key }

    if positions.get(item) is some(first) { fail :duplicate_item(first, second) }
    positions[item] = second
  }
}

// Whether the round's last pools are that many blanks, and no other is empty. Blanks alone don't
// make a round, so one with nothing else to test has no pools.
spec fn ends_with_blanks<Item: Exact>(round: [List<Item>], blanks: Int) -> Bool {
  (round.is_empty() or round.size > blanks)
    and every at, pool in round { pool.is_empty() == (at >= round.size - blanks) }
}

fn add_blanks<Item: Key + Copy + Owned>(edit round: List<List<Item>>, blanks: Blanks) {
  if not round.is_empty() { round.grow_by(blanks, []) }
}

// Draws the pools to test first, and adds the blanks. The same random numbers give the same pools.
pub fn Screening.first_round(self, edit rng: Rng) -> List<List<Item>> {
  claim ends_with_blanks(result, @blanks)
  claim result.is_empty() == @items.is_empty()
  claim every item in @items {
    result.count(pool => pool.has(item)) == @limits.pools_per_item
  }

  claim every pool in result {
    every item in pool { @items.has(item) and pool.count_of(item) == 1 }
  }

  claim every pool in result { pool.size <= @limits.max_pool_size }
  claim every pool in result {
    every other in result { other.is_empty() or pool.size <= other.size + 1 }
  }

  claim @limits.allow_round_of(result.size)

  // There's half a fault for each pool, unless the limits or the number of items rule that out.
  spec aim = 2 * @expected_faults * @limits.pools_per_item

  claim if result.size - @blanks > aim {
    not @limits.have_room(@items.size, result.size - @blanks - 1)
  }

  claim if not result.is_empty() and result.size - @blanks < aim {
    @limits.max_pools == result.size
      or result.size - @blanks == @items.size * @limits.pools_per_item
  }

  if @items.is_empty() { return [] }
  pool_count = @limits.first_pool_count(@items.size, @expected_faults, @blanks)
  proof distinct_items_occur_once(@items)
  var round = design.draw(@items, @limits.pools_per_item, pool_count, edit rng)
  add_blanks(edit round, @blanks)
  round
}

proof fn distinct_items_occur_once<Item: Exact>(items: [Item]) {
  require items.all_distinct(item => item)

  claim every item in items { items.count_of(item) == 1 }
}

// Takes all the results so far, from every round and in any order. They needn't be complete, or
// come from pools that this package drew.
pub fn Screening.interpret(self, results: [PoolResult<Item>]) -> Report<Item> fails ResultsError {
  spec are_all_known = names_only(results, @items)

  claim succeeds == (are_all_known and not is_impossible(results, @allowances))
  claim if not are_all_known {
    fails :unknown_item(position, member) and is_first_unknown(results, @items, position, member)
  }

  claim if are_all_known and fails {
    fails :contradictions(found)
      and are_all_contradictions(results, found)
      and are_causes_marked(results, @allowances, found)
      and any each in found { each.is_cause }
  }

  claim if succeeds { are_all_contradictions(results, result.contradictions) }
  claim if succeeds {
    every each in result.contradictions { not each.is_cause }
  }

  claim if succeeds { are_all_overruled(results, @allowances, result.overruled) }
  claim if succeeds {
    result.cleared == @items.filter(item => is_cleared(results, @allowances, item))
      and result.faulty == @items.filter(item => is_convicted(results, @allowances, item))
      and result.unresolved == @items.filter(item => is_unresolved(results, @allowances, item))
  }

  claim if succeeds { ends_with_blanks(result.next_round, @blanks) }
  claim if succeeds {
    every pool in result.next_round {
      pool.size <= @limits.max_pool_size
        and narrows(pool, results, @allowances)
        and every item in pool { result.unresolved.has(item) and pool.count_of(item) == 1 }
    }
  }

  claim if succeeds {
    every item in result.unresolved {
      entered = result.next_round.count(pool => pool.has(item))
      entered == 1 or (entered == 0 and @limits.max_pools == result.next_round.size)
    }
  }

  claim if succeeds { @limits.allow_round_of(result.next_round.size) }
  claim if succeeds { result.next_round.is_empty() == result.unresolved.is_empty() }

  refuse_unknown_items(@items, results)
  passes = tally.passes_in(results)
  found = contradictions.find(results, passes, @allowances)
  if found.any(each => each.is_cause) { fail :contradictions(found) }

  verdicts = decode.verdicts(@items, results, passes, @allowances)
  var next_round =
    follow_up.plan(verdicts, results, @allowances, @expected_faults, @limits, @blanks)
  add_blanks(edit next_round, @blanks)

  // If no results contradict each other, none can be overruled, so they needn't be read again.
  proof evidence.only_contradictions_overrule(results, @allowances)
  overruled: List<Size> = if found.is_empty() {
    []
  } else {
    decode.overruled(results, passes, @allowances, verdicts.faulty)
  }

  Verdicts { cleared, faulty, unresolved } = take verdicts
  Report { cleared, faulty, unresolved, next_round, contradictions: found, overruled }
}

fn refuse_unknown_items<Item: Key + Copy + Owned>(items: [Item], results: [PoolResult<Item>])
    fails ResultsError {
  claim succeeds == names_only(results, items)
  claim if fails {
    fails :unknown_item(position, member) and is_first_unknown(results, items, position, member)
  }

  known = Set.of(items)
  for position, pool in results {
    if pool.members.find_where(item => not known.has(item)) is some(member) {
      fail :unknown_item(position, member)
    }
  }
}

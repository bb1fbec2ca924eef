// Races `from_sets` against a loop of unions on long lists, and checks its answers.

import big
import random
import zdd { Item, Pool }
import ../boards { Board }
import ../helpers { by_unions, confirm, items_from }

// Returns the best of several times, each in a new pool, for `from_sets` and then for the loop that
// it replaces. They take turns, so that a busy machine slows both.
fn race(job: Str, sets: [List<Item>]) -> (Duration, Duration) {
  var for_call = 1h, for_loop = 1h
  for round in 0..5 {
    var pool = Pool.new(30_000_000)
    start = Clock.monotonic()
    _ = pool.from_sets(sets)
    for_call = min(for_call, Clock.monotonic() - start)

    pool = Pool.new(30_000_000)
    restart = Clock.monotonic()
    family = by_unions(edit pool, sets)
    for_loop = min(for_loop, Clock.monotonic() - restart)
    if round == 0 {
      confirm(pool.from_sets(sets) == family, "the handle for {job}")
    }
  }

  Console.print("{job}: {for_call}, and {for_loop} by unions")
  (for_call, for_loop)
}

fn outrun_unions(job: Str, sets: [List<Item>]) {
  (for_call, for_loop) = race(job, sets)
  confirm(for_call <= for_loop, "the time for {job}")
}

fn take_tilings_back() {
  var pool = Pool.new(3_000_000), other = Pool.new(3_000_000, name: 1), rng = random.new(1)
  all = Board(14, 14).reversed().tilings(edit pool)
  var listed = pool.sets_from(all, big.Nat.from_u64(10).pow(23), 100_000)
  family = other.from_sets(listed)
  confirm(other.count(family).to_u64() == 100_000, "the count in another pool")
  confirm(other.sets_from(family, big.Nat.zero(), 200_000) == listed, "the sets in another pool")

  outrun_unions("a listing of 100,000 tilings", listed)
  rng.shuffle(edit listed)
  outrun_unions("those tilings, shuffled", listed)
  outrun_unions("200,000 repeats of 36", List.filled_by(200_000, _ => copy listed[rng.below(36)]))
}

fn random_sets(count: Size, size: Size, item_count: Int) -> List<List<Item>> {
  var rng = random.new(1)
  List.filled_by(count, _ => List.filled_by(size, _ => Item(rng.below(item_count))))
}

fn take_other_lists() {
  outrun_unions("200,000 sets of 18 items from 200", random_sets(200_000, 18, 200))
  outrun_unions("a million pairs from 10 items", random_sets(1_000_000, 2, 10))

  long = random_sets(50, 1000, 1_000_000).map(set => Set.of(set).keys().sorted())
  outrun_unions("20,000 repeats of long sets", List.filled_by(20_000, n => copy long[n % 50]))

  // Nearly all the time goes on nodes that both have to make, so this is a tie but for noise.
  items = items_from(0, 2000)
  var rng = random.new(1)
  halves = List.filled_by(10_000, _ => items.filter(_ => rng.below(2) == 0))
  (for_call, for_loop) = race("10,000 random halves of 2000 items", halves)
  confirm(for_call < for_loop * 2, "the time for long sets that share little")

  // The loop would take quadratic time here, since each set goes at the end of one long chain.
  singles = List.filled_by(1_000_000, n => [Item(n)].list())
  var pool = Pool.new(singles.size)
  start = Clock.monotonic()
  family = pool.from_sets(singles)
  confirm(Clock.monotonic() - start < 5s, "the time for a million single items")
  confirm(pool.count(family).to_u64() == 1_000_000, "the count of single items")
}

fn main() {
  take_tilings_back()
  take_other_lists()
}

// Makes the same calls on a pool and on the textbook version, with diagrams of hundreds of nodes.

import random
import zdd { Diagram, Item, Pool }
import ./boards { Board }
import ./textbook { Textbook }

// The numbers in `branch` and the three operations are positions among the held diagrams.
type Call =
  | single_set(List<Item>)
  | from_sets(List<List<Item>>)
  | exactly_one(List<Item>, Int)
  | branch(Item, Int, Int)
  | union(Int, Int)
  | intersection(Int, Int)
  | difference(Int, Int)

data Held { diagram: Diagram, family: Int }

type Twins {
  pool: Pool,
  rng: random.Rng,
  textbook: Textbook = Textbook.new(),
  held: List<Held> = [
    Held { diagram: zdd.empty, family: 0 },
    Held { diagram: zdd.unit, family: 1 },
  ],
}

fn Twins.textbook_answer(edit self, call: Call) -> Int {
  match call {
    :single_set(items) => @textbook.single_set(items.map(item => Int(item)))
    :from_sets(sets) => @textbook.from_sets(sets.map(items => items.map(item => Int(item))))
    :exactly_one(choices, n) => @textbook.exactly_one(choices.map(item => Int(item)), n)
    :branch(item, i, j) => @textbook.branch(item, @held[i].family, @held[j].family)
    :union(i, j) => @textbook.combine(true, @held[i].family, @held[j].family)
    :intersection(i, j) => @textbook.combine(false, @held[i].family, @held[j].family)
    :difference(i, j) => @textbook.difference(@held[i].family, @held[j].family)
  }
}

fn Twins.pool_answer(edit self, call: Call) -> Diagram {
  match call {
    :single_set(items) => @pool.single_set(items)
    :from_sets(sets) => @pool.from_sets(sets)
    :exactly_one(choices, n) => @pool.exactly_one(choices, n)
    :branch(item, i, j) => @pool.branch(item, @held[i].diagram, @held[j].diagram)
    :union(i, j) => @pool.union(@held[i].diagram, @held[j].diagram)
    :intersection(i, j) => @pool.intersection(@held[i].diagram, @held[j].diagram)
    :difference(i, j) => @pool.difference(@held[i].diagram, @held[j].diagram)
  }
}

// Holds the call's result as the newest diagram, and returns false if it didn't fit.
fn Twins.call(edit self, call: Call) -> Bool {
  family = @textbook_answer(call)
  needed = @textbook.nodes_of(@held.map(held => held.family) + [family]).size
  diagram = @pool_answer(call) catch _ {
    expect needed > @pool.capacity and @pool.census().dead == 0
    return false
  }

  // A node that was stored twice would show here, as one too many.
  census = @pool.census()
  expect census.live == needed and census.live + census.dead <= @pool.capacity
  expect @pool.count(diagram) == @textbook.count(family)
  expect @held.all(other => (other.diagram == diagram) == (other.family == family))

  sample = @textbook.any_set(family, () => @rng.below(2) == 0)
  expect @pool.has(diagram, sample.map(item => Item(item))) == (family != 0)
  @held.push(Held { diagram, family })
  true
}

fn Twins.release(edit self, at: Int) {
  if at >= 2 { @pool.release(@held.remove(at).diagram) }
}

// Replaces the two newest diagrams with their union or their intersection, if that fits.
fn Twins.merge(edit self, is_union: Bool) {
  (i, j) = (@held.size - 2, @held.size - 1)
  fits = @call(if is_union { :union(i, j) } else { :intersection(i, j) })
  @release(j)
  if fits { @release(i) }
}

fn Twins.any_items(edit self, count: Int, first: Int, end: Int) -> List<Item> {
  var items = List<Item>()
  for _ in 0..count { items.push(first + @rng.below(end - first)) }
  items
}

// Builds on the newest diagram most of the time, as callers do, so that it gets large.
fn Twins.any_step(edit self, item_count: Int) {
  (i, j) = (@rng.below(@held.size), @rng.below(@held.size))
  if @held.size > 7 { return @release(i) }

  match @rng.below(25) {
    0..=9 => {
      choices = @any_items(1 + @rng.below(5), @rng.below(item_count / 2), item_count)
      if @call(:exactly_one(choices, item_count + Int(@rng.below(20) == 0))) {
        if @rng.below(8) > 0 { @merge(@rng.below(8) == 0) }
      }
    }
    10..=12 => if @call(:single_set(@any_items(@rng.below(8), 0, item_count))) { @merge(true) }
    13..=14 => _ = @call(:union(i, j))
    15..=17 => _ = @call(:intersection(i, j))
    18 => {
      first = min(@textbook.first_item(@held[i].family), @textbook.first_item(@held[j].family))
      if first > 0 { _ = @call(:branch(@rng.below(min(first, item_count)), i, j)) }
    }
    19..=21 => _ = @call(:difference(i, j))
    22..=23 => {
      var sets = List<List<Item>>()
      for _ in 0..@rng.below(40) { sets.push(@any_items(@rng.below(8), 0, item_count)) }
      _ = @call(:from_sets(sets))
    }
    else => if i == j { @pool.collect() } else { @release(@held.size - 1) }
  }
}

test "a pool agrees with the textbook version on generated calls" (seed: u64) {
  set_time_limit(120s)
  var rng = random.new(seed)
  item_count = 4 + rng.below(40)
  pool = Pool.new(30 << rng.below(8), sweep_from: if rng.below(2) == 0 { 0 } else { none })
  var twins = Twins { pool, rng }
  for _ in 0..40 { twins.any_step(item_count) }
}

type Order = forward | backward | shuffled

// The second round meets what's left of the first, so many of its nodes are already stored.
test "a pool agrees with the textbook version on tilings, in any order of cells" {
  set_time_limit(120s)
  (rows, columns) = each((6, 6), (14, 3))
  orders = each([Order.forward, :backward], [Order.backward, :backward], [Order.shuffled, :forward])
  var twins = Twins { pool: Pool.new(each(700, 3000, 1_000_000)), rng: random.new(7) }
  Board { place_count, covers } = Board(rows, columns)

  // One large item changes how all the nodes are stored.
  expect twins.call(:single_set([each(9, 1 << 30)]))
  for order in orders {
    var cells = if order is :backward { covers.reversed() } else { copy covers }
    if order is :shuffled { twins.rng.shuffle(edit cells[..cells.size / 2]) }
    for at, places in cells {
      if twins.call(:exactly_one(places, place_count)) and at > 0 { twins.merge(false) }
    }

    twins.release(twins.held.size - 1)
  }
}

test "a pool agrees with the textbook version on listed sets, with small items and large" {
  first = each(0, 65_500, 4_000_000_000)
  var twins = Twins { pool: Pool.new(each(300, 2000)), rng: random.new(3) }
  for _ in 0..100 {
    if twins.call(:single_set(twins.any_items(7, first, first + 36))) { twins.merge(true) }
  }
}

// These diagrams are wide enough for whole groups of nodes to be copied and moved at once.
test "a pool agrees with the textbook version on a wide board, from the first cell on" {
  set_time_limit(120s)
  var twins = Twins { pool: Pool.new(each(2500, 5000, 1_000_000)), rng: random.new(7) }
  Board { place_count, covers } = Board(5, 8)
  for at, places in covers {
    if twins.call(:exactly_one(places, place_count)) and at > 0 { twins.merge(false) }
  }
}

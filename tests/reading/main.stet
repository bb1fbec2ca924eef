// Times the calls that read large families, and checks their answers.

import big
import zdd { Item, Pool }
import ../boards { Board, dominoes, square }
import ../helpers { confirm, items_from }

fn timed<T: Owned>(job: Str, limit: Duration, call: fn() -> T) -> T {
  start = Clock.monotonic()
  answer = call()
  taken = Clock.monotonic() - start
  Console.print("{job}: {taken}")
  confirm(taken < limit, "the time for {job}")
  answer
}

fn count_pieces() {
  var pool = Pool.new(10_000_000)
  all = Board(12, 12, dominoes + [square]).reversed().tilings(edit pool)
  counts = timed("the sizes of 12 by 12", 5s, () => pool.counts_by_size(all))
  confirm(counts.map(each => Int(each.size)) == List.filled_by(73, n => 72 + n), "the sizes")

  ends = (counts[..2] + counts[70..]).map(each => "{each.count}").join(" ")
  confirm(ends == "53060477521960000 27072526755869119104 33992 264 1", "the first and last counts")

  var total = big.Nat.zero()
  for each in counts { total = total.add(each.count) }
  confirm("{total}" == "5270137993816086266962874395450234534887", "the total")
}

fn power_of_ten(n: Size) -> big.Nat { big.Nat.from_u64(10).pow(n) }

fn are_rising(sets: [List<Item>]) -> Bool {
  List.filled_by(sets.size, at => at == 0 or sets[at - 1] < sets[at]).all(is_later => is_later)
}

fn look_up_tilings() {
  var pool = Pool.new(1_000_000)
  all = Board(14, 14).reversed().tilings(edit pool)

  // A row has 27 places, except that the last has only the 13 across.
  across = List.filled_by(98, n => Item(27 * (n / 7) + n % 7 * if n < 91 { 4 } else { 2 }))
  down = List.filled_by(98, n => Item(54 * (n / 14) + min(2 * (n % 14) + 1, 26)))
  last = big.Nat.parse_decimal("112202208776036177999999") else panic("it's a number")
  found = pool.sets_at(all, [big.Nat.zero(), last, power_of_ten(23)])
  confirm(found[0] == across and found[1] == down, "the first and last tilings")

  middle = found[2] else panic("there are more than 10^23")
  confirm(middle.size == 98 and middle[..8] == [1, 3, 5, 6, 11, 13, 14, 19], "the start at 10^23")
  confirm(middle[95..] == [359, 361, 363], "the end at 10^23")
  confirm(pool.position_of(all, middle) == power_of_ten(23), "the position of that tiling")
  confirm(pool.position_of(all, down) == last, "the position of the last tiling")

  listed =
    timed("100,000 tilings in a row", 2s, () => pool.sets_from(all, power_of_ten(23), 100_000))
  confirm(listed.size == 100_000 and listed[0] == middle and are_rising(listed), "the listing")
  end = power_of_ten(23).add(big.Nat.from_u64(99_999))
  confirm(pool.position_of(all, listed[99_999]) == end, "the end of the listing")

  positions = List.filled_by(10_000, k => power_of_ten(19).mul(big.Nat.from_u64(u64(k))))
  spots = timed("10,000 tilings", 2s, () => pool.sets_at(all, positions)).filter_map(set => set)
  confirm(spots.size == 10_000 and are_rising(spots), "the order of the spot checks")
  confirm(spots.all(set => pool.has(all, set)), "the spot checks")
}

// The diagram is one long chain, so a walk along it for each set would cost a whole count.
fn look_up_single_items() {
  count = 1_000_000
  var pool = Pool.new(count), singles = zdd.empty
  for item in reverse 0..count {
    longer = pool.branch(item, singles, zdd.unit)
    pool.release(singles)
    singles = longer
  }

  items = List.filled_by(100_000, n => Item(n * 7919 % count))
  positions = items.map(item => big.Nat.from_u64(u64(item)))
  spots = timed("100,000 single items", 2s, () => pool.sets_at(singles, positions))
  confirm(spots.filter_map(set => set).join([]) == items, "the single items")

  listed = timed("all single items", 2s, () => pool.sets_from(singles, big.Nat.zero(), count))
  confirm(listed.join([]) == items_from(0, count), "the listing of single items")
}

fn main() {
  count_pieces()
  look_up_tilings()
  look_up_single_items()
}

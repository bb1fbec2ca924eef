// Says what a rule is, what narrowing a family by one gives, and why the nodes of an exact cover
// can be narrowed without comparing the answers.

part of families

// There's at least one, and they're in order and below the item count.
pub spec fn are_choices(choices: [u32], item_count: Int) -> Bool {
  choices.size > 0 and item_count <= no_item and every at, choice in choices {
    choice < item_count and every earlier in 0..at { choices[earlier] < choice }
  }
}

// How many of the set's items are choices.
pub spec fn chosen(set: [u32], choices: [u32]) -> Int { set.count(item => choices.has(item)) }

// Says if the set's items are in increasing order, from `first` until `end`.
pub spec fn is_within(set: [u32], first: Int, end: Int) -> Bool {
  set.size == 0 or (first <= set[0] < end and is_within(set[1..], set[0] + 1, end))
}

// The sets of the items from `first` until `end` that have this many of the choices.
pub spec fn with_choices(choices: [u32], first: Int, end: Int, wanted: Int) -> Family {
  opaque

  decreases end - first

  if wanted < 0 or not 0 <= first or end > no_item { return :empty }
  if first >= end {
    return if wanted == 0 { :unit } else { :empty }
  }

  item = u32(first)
  low = with_choices(choices, first + 1, end, wanted)
  joined(item, low, with_choices(choices, first + 1, end, wanted - Int(choices.has(item))))
}

// The sets of `below`, with any of the items from `first` until `end` added.
pub spec fn with_any(first: Int, end: Int, below: Family) -> Family {
  opaque

  decreases end - first
  claim (result is :empty) == (below is :empty)

  if not 0 <= first < min(end, no_item) { return below }
  joined(u32(first), with_any(first + 1, end, below), with_any(first + 1, end, below))
}

// The family's sets that have this many of the choices.
pub spec fn Family.narrowed(self, choices: [u32], wanted: Int) -> Family {
  opaque

  if wanted < 0 { return :empty }
  match self {
    :empty => :empty
    :unit => if wanted == 0 { :unit } else { :empty }
    :split(item, low, high) => joined(
      item,
      low.narrowed(choices, wanted),
      high.narrowed(choices, wanted - Int(choices.has(item))),
    )
  }
}

pub spec fn Family.ends_before(self, end: Int) -> Bool {
  :split(item, low, high) = self else return true
  item < end and low.ends_before(end) and high.ends_before(end)
}

pub proof fn Family.ends_before_later(self, end: Int, later: Int) {
  require @ends_before(end), end <= later
  claim @ends_before(later)
}

pub proof fn combining_keeps_ends(operation: Operation, a: Family, b: Family, end: Int) {
  require a.ends_before(end), operation is not :union or b.ends_before(end)
  decreases a.depth() + b.depth()
  claim combined(operation, a, b).ends_before(end)

  item = min(a.first_item(), b.first_item())
  if item != no_item {
    combining_keeps_ends(operation, a.lacking(item), b.lacking(item), end)
    combining_keeps_ends(operation, a.having(item), b.having(item), end)
  }
}

pub proof fn rules_are_reduced(choices: [u32], first: Int, end: Int, wanted: Int) {
  decreases end - first
  claim with_choices(choices, first, end, wanted).is_reduced()
  claim with_choices(choices, first, end, wanted).first_item() >= min(first, no_item)
  claim with_choices(choices, first, end, wanted).ends_before(end)

  if first < end {
    rules_are_reduced(choices, first + 1, end, wanted)
    rules_are_reduced(choices, first + 1, end, wanted - 1)
  }
}

pub proof fn rules_are_exact(choices: [u32], first: Int, end: Int, wanted: Int, set: [u32]) {
  require 0 <= first, end <= no_item
  decreases end - first
  claim with_choices(choices, first, end, wanted).has(set)
    == (is_within(set, first, end) and chosen(set, choices) == wanted)

  if first < end and wanted >= 0 {
    item = u32(first)
    left = wanted - Int(choices.has(item))
    if set.size > 0 and set[0] == item {
      rules_are_exact(choices, first + 1, end, left, set[1..])
    } else {
      rules_are_exact(choices, first + 1, end, wanted, set)
    }
  }
}

pub proof fn chain_starts(first: Int, end: Int, below: Family) {
  require 0 <= first, end <= below.first_item(), below is not :empty
  decreases end - first
  claim with_any(first, end, below).first_item()
    == if first < end { first } else { below.first_item() }
  claim if first >= end { with_any(first, end, below) == below }
  claim with_any(first, end, below).has_part(below)
  claim if first < end {
    with_any(first, end, below)
      == :split(u32(first), with_any(first + 1, end, below), with_any(first + 1, end, below))
  }

  if first < end { chain_starts(first + 1, end, below) }
}

// The nodes after `bottom`, up to `top`, are a free chain on it.
pub proof fn nodes_are_chain(list: [Node], bottom: Int, top: Int) {
  require is_well_formed(list), 0 <= bottom <= top < list.size
  require every id in bottom + 1..top + 1 { nodes.is_free_on(list[id], id - 1, list[id - 1]) }
  decreases top
  claim list[top].item == list[bottom].item - (top - bottom)
  claim family(list, top) == with_any(list[top].item, list[bottom].item, family(list, bottom))

  if bottom < top { nodes_are_chain(list, bottom, top - 1) }
}

pub proof fn chains_join(first: Int, middle: Int, end: Int, below: Family) {
  require 0 <= first <= middle <= end
  decreases middle - first
  claim with_any(first, middle, with_any(middle, end, below)) == with_any(first, end, below)

  if first < middle { chains_join(first + 1, middle, end, below) }
}

// Between two choices, a rule is a free chain, and narrowing leaves one as it is.
pub proof fn gaps_are_free(choices: [u32], first: Int, middle: Int, end: Int, wanted: Int) {
  require 0 <= first <= middle <= end <= no_item,
    every choice in choices { not first <= choice < middle }
  decreases middle - first
  claim with_choices(choices, first, end, wanted)
    == with_any(first, middle, with_choices(choices, middle, end, wanted))

  if first < middle { gaps_are_free(choices, first + 1, middle, end, wanted) }
}

pub proof fn narrowing_skips_chain(choices: [u32], first: Int, end: Int, below: Family) {
  require every choice in choices { choice >= end }
  decreases end - first
  claim with_any(first, end, below).narrowed(choices, 1)
    == with_any(first, end, below.narrowed(choices, 1))

  if first < end { narrowing_skips_chain(choices, first + 1, end, below) }
}

pub proof fn narrowing_is_reduced(family: Family, choices: [u32], wanted: Int) {
  require family.is_reduced()
  claim family.narrowed(choices, wanted).is_reduced()
  claim family.narrowed(choices, wanted).first_item() >= family.first_item()
  claim if every choice in choices { choice < family.first_item() } {
    family.narrowed(choices, wanted) == if wanted == 0 { family } else { :empty }
  }

  if family is :split(item, low, high) {
    narrowing_is_reduced(low, choices, wanted)
    narrowing_is_reduced(high, choices, wanted - Int(choices.has(item)))
  }
}

pub proof fn narrowing_is_exact(family: Family, choices: [u32], wanted: Int, set: [u32]) {
  require family.is_reduced()
  claim family.narrowed(choices, wanted).has(set)
    == (family.has(set) and chosen(set, choices) == wanted)

  if wanted >= 0 and family is :split(item, low, high) {
    left = wanted - Int(choices.has(item))
    narrowing_is_reduced(low, choices, wanted)
    joining_is_exact(item, low.narrowed(choices, wanted), high.narrowed(choices, left), set)
    if set.size > 0 and set[0] == item {
      narrowing_is_exact(high, choices, left, set[1..])
    } else {
      narrowing_is_exact(low, choices, wanted, set)
    }
  }
}

proof fn sets_are_within(family: Family, set: [u32], first: Int, end: Int) {
  require family.is_reduced(),
    family.has(set),
    family.ends_before(end),
    first <= family.first_item()
  claim is_within(set, first, end)

  if family is :split(item, low, high) {
    if set.size > 0 and set[0] == item {
      sets_are_within(high, set[1..], item + 1, end)
    } else {
      sets_are_within(low, set, first, end)
    }
  }
}

// Narrowing is an intersection, if the rule has all of the family's items.
pub proof fn narrowing_intersects(family: Family, choices: [u32], end: Int) {
  require family.is_reduced(), family.ends_before(end), end <= no_item
  claim family.narrowed(choices, 1)
    == combined(:intersection, family, with_choices(choices, 0, end, 1))

  rule = with_choices(choices, 0, end, 1)
  (fast, plain) = (family.narrowed(choices, 1), combined(:intersection, family, rule))
  if fast != plain {
    rules_are_reduced(choices, 0, end, 1)
    narrowing_is_reduced(family, choices, 1)
    combining_is_reduced(:intersection, family, rule)
    sets_differ(fast, plain)
    set = distinguishing_set(fast, plain)
    narrowing_is_exact(family, choices, 1, set)
    combining_is_exact(:intersection, family, rule, set)
    rules_are_exact(choices, 0, end, 1, set)
    if family.has(set) { sets_are_within(family, set, 0, end) }
  }
}

// Says if this is one of the families that splitting leads to.
pub spec fn Family.has_part(self, piece: Family) -> Bool {
  self == piece or (self is :split(_, low, high) and (low.has_part(piece) or high.has_part(piece)))
}

pub proof fn Family.has_parts_of(self, piece: Family, smaller: Family) {
  require @has_part(piece), piece.has_part(smaller)
  claim @has_part(smaller)
}

pub proof fn Family.has_reduced_parts(self, piece: Family) {
  require @is_reduced(), @has_part(piece)
  claim piece.is_reduced()
}

// Two beginnings and two endings for a set, on either side of an item.
spec data Crossing { item: Int, heads: ([u32], [u32]), tails: ([u32], [u32]) }

spec fn Crossing.is_proper(self) -> Bool {
  is_within(@heads.0, 0, @item)
    and is_within(@heads.1, 0, @item)
    and is_within(@tails.0, @item, no_item)
    and is_within(@tails.1, @item, no_item)
    and 0 <= @item <= no_item
}

spec fn Family.allows(self, crossing: Crossing) -> Bool {
  Crossing { heads, tails, .. } = crossing
  not (crossing.is_proper()
      and @has(heads.0 + tails.0)
      and @has(heads.1 + tails.0)
      and @has(heads.1 + tails.1))
    or @has(heads.0 + tails.1)
}

// If two beginnings of its sets have one ending in common, they have all of them in common.
pub spec fn Family.is_cover(self) -> Bool {
  opaque
  every crossing: Crossing { @allows(crossing) }
}

proof fn within_joins(head: [u32], tail: [u32], first: Int, item: Int, end: Int) {
  require is_within(head, first, item), is_within(tail, item, no_item), first <= item
  claim is_within(head + tail, first, end)
    == (is_within(head, first, end) and is_within(tail, item, end))

  if head.size > 0 { within_joins(head[1..], tail, head[0] + 1, item, end) }
}

pub proof fn rules_are_covers(choices: [u32], end: Int) {
  require end <= no_item
  claim with_choices(choices, 0, end, 1).is_cover()

  prove every crossing: Crossing { with_choices(choices, 0, end, 1).allows(crossing) } by {
    if crossing.is_proper() {
      joined_set_is_exact(choices, end, crossing.heads.0, crossing.item, crossing.tails.0)
      joined_set_is_exact(choices, end, crossing.heads.0, crossing.item, crossing.tails.1)
      joined_set_is_exact(choices, end, crossing.heads.1, crossing.item, crossing.tails.0)
      joined_set_is_exact(choices, end, crossing.heads.1, crossing.item, crossing.tails.1)
    }
  }
}

proof fn joined_set_is_exact(choices: [u32], end: Int, head: [u32], item: Int, tail: [u32]) {
  require end <= no_item, 0 <= item, is_within(head, 0, item), is_within(tail, item, no_item)
  claim with_choices(choices, 0, end, 1).has(head + tail)
    == (is_within(head, 0, end)
      and is_within(tail, item, end)
      and chosen(head, choices) + chosen(tail, choices) == 1)

  rules_are_exact(choices, 0, end, 1, head + tail)
  within_joins(head, tail, 0, item, end)
}

pub proof fn covers_intersect(a: Family, b: Family) {
  require a.is_reduced(), b.is_reduced(), a.is_cover(), b.is_cover()
  claim combined(:intersection, a, b).is_cover()

  prove every crossing: Crossing { combined(:intersection, a, b).allows(crossing) } by {
    // The intersection has each of the four sets exactly when both covers do.
    combining_is_exact(:intersection, a, b, crossing.heads.0 + crossing.tails.0)
    combining_is_exact(:intersection, a, b, crossing.heads.0 + crossing.tails.1)
    combining_is_exact(:intersection, a, b, crossing.heads.1 + crossing.tails.0)
    combining_is_exact(:intersection, a, b, crossing.heads.1 + crossing.tails.1)
  }
}

// The items that a set takes on its way to one of the family's parts.
spec fn Family.path_to(self, piece: Family) -> [u32] {
  :split(item, low, high) = self else return []
  if self == piece {
    []
  } else if low.has_part(piece) {
    low.path_to(piece)
  } else {
    [item] + high.path_to(piece)
  }
}

proof fn paths_lead_to_parts(family: Family, piece: Family, first: Int, tail: [u32]) {
  require family.is_reduced(), family.has_part(piece), first <= family.first_item()
  require is_within(tail, piece.first_item(), no_item)
  claim piece.is_reduced() and piece.first_item() >= family.first_item()
  claim is_within(family.path_to(piece), first, piece.first_item())
  claim family.has(family.path_to(piece) + tail) == piece.has(tail)

  if family != piece and family is :split(item, low, high) {
    if low.has_part(piece) {
      paths_lead_to_parts(low, piece, item + 1, tail)
    } else {
      paths_lead_to_parts(high, piece, item + 1, tail)
    }
  }
}

proof fn Family.ends_before_no_item(self) {
  require @is_reduced()
  claim @ends_before(no_item)
}

// A cover's parts with one item share no set.
pub proof fn cover_parts_are_apart(cover: Family, a: Family, b: Family, set: [u32]) {
  require cover.is_reduced(), cover.is_cover(), cover.has_part(a), cover.has_part(b)
  require a.first_item() == b.first_item(), a.has(set), b.has(set)
  claim a == b

  if a != b {
    paths_lead_to_parts(cover, a, 0, [])
    paths_lead_to_parts(cover, b, 0, [])
    sets_differ(a, b)
    other = distinguishing_set(a, b)

    // Whichever of them has that set, so does the other.
    if b.has(other) {
      shares_all(cover, a, b, set, other)
    } else {
      shares_all(cover, b, a, set, other)
    }
  }
}

pub spec fn Family.is_in_cover(self) -> Bool {
  opaque
  any cover: Family {
    cover.is_reduced() and cover.is_cover() and cover.has_part(self)
  }
}

pub proof fn inner_parts_are_apart(inner: Family, a: Family, b: Family, set: [u32]) {
  require inner.is_in_cover(), inner.has_part(a), inner.has_part(b)
  require a.first_item() == b.first_item(), a.has(set), b.has(set)
  claim a == b

  prove every cover: Family {
    if cover.is_reduced() and cover.is_cover() and cover.has_part(inner) { a == b }
  } by {
    cover.has_parts_of(inner, a)
    cover_parts_are_apart(cover, a, b, set)
  }
}

proof fn shares_all(cover: Family, a: Family, b: Family, set: [u32], other: [u32]) {
  require cover.is_reduced(), cover.is_cover(), cover.has_part(a), cover.has_part(b), b.is_reduced()
  require a.first_item() == b.first_item(), a.has(set), b.has(set), b.has(other)
  claim a.has(other)

  b.ends_before_no_item()
  sets_are_within(b, set, b.first_item(), no_item)
  sets_are_within(b, other, b.first_item(), no_item)
  paths_lead_to_parts(cover, a, 0, set)
  paths_lead_to_parts(cover, a, 0, other)
  paths_lead_to_parts(cover, b, 0, set)
  paths_lead_to_parts(cover, b, 0, other)
  crossing = Crossing {
    item: b.first_item(),
    heads: (cover.path_to(a), cover.path_to(b)),
    tails: (set, other),
  }

  prove cover.allows(crossing) by { unfold cover.is_cover() }
}

pub proof fn rules_have_parts(choices: [u32], first: Int, end: Int) {
  spec whole = with_choices(choices, 0, end, 1)

  require 0 <= first <= end <= no_item
  decreases first

  claim whole.has_part(with_choices(choices, first, end, 1))
  claim if any choice in choices { choice < first } {
    whole.has_part(with_choices(choices, first, end, 0))
      or with_choices(choices, first, end, 0) is :empty
  }

  if first > 0 {
    rules_have_parts(choices, first - 1, end)
    (one, zero) =
      (with_choices(choices, first - 1, end, 1), with_choices(choices, first - 1, end, 0))
    whole.has_parts_of(one, with_choices(choices, first, end, 1))
    if whole.has_part(zero) {
      whole.has_parts_of(zero, with_choices(choices, first, end, 0))
    }
  }
}

// Says why a check may leave out a rule's nodes, and go by its choices instead.

part of families

// Of a rule, this is the part that starts at its first choice.
pub spec fn Family.first_fork(self) -> Family {
  if self is :split(_, low, high) and low == high { low.first_fork() } else { self }
}

// The part of a rule that the rest of a set has to be in, if that wants this many choices.
pub spec fn Family.wanting(self, wanted: Int) -> Family {
  fork = @first_fork()
  if wanted == 1 { self } else if wanted == 0 { fork.having(fork.first_item()) } else { :empty }
}

// Until a set has passed the rule's first choice, it still wants one.
pub spec fn Family.can_want(self, rests: Family, wanted: Int) -> Bool {
  wanted == 1 or (wanted < 1 and rests.first_item() > @first_fork().first_item())
}

// What a set wants once it has taken this item. If that's negative, it can't be in the rule.
pub spec fn wanted_after(item: u32, choices: [u32], end: Int, wanted: Int) -> Int {
  if item < end { wanted - Int(choices.has(item)) } else { -1 }
}

pub proof fn rules_fork(choices: [u32], first: Int, end: Int) {
  spec low = with_choices(choices, choices[0] + 1, end, 1)
  spec high = with_choices(choices, choices[0] + 1, end, 0)

  require are_choices(choices, end), 0 <= first <= choices[0]
  decreases choices[0] - first

  claim with_choices(choices, first, end, 1).first_fork() == :split(choices[0], low, high)
  claim with_choices(choices, first, end, 1).has_part(high)

  if first < choices[0] {
    rules_fork(choices, first + 1, end)
  } else {
    rules_are_exact(choices, first + 1, end, 0, [])
  }
}

// Unless it's a union, the second family's sets with an item before the first's make no difference.
pub proof fn combining_passes(operation: Operation, a: Family, b: Family) {
  require operation is not :union, b.first_item() < a.first_item()
  claim combined(operation, a, b) == combined(operation, a, b.lacking(b.first_item()))
}

proof fn checking_skips(
  operation: Operation,
  a: Family,
  choices: [u32],
  first: Int,
  end: Int,
  wanted: Int,
) {
  require operation is not :union, 0 <= first <= a.first_item(), end <= no_item
  decreases a.first_item() - first
  claim combined(operation, a, with_choices(choices, first, end, wanted))
    == combined(operation, a, with_choices(choices, a.first_item(), end, wanted))

  if first < a.first_item() {
    checking_skips(operation, a, choices, first + 1, end, wanted)
  }
}

// From any item up to the family's first, a rule gives the same result.
proof fn checking_starts(
  operation: Operation,
  a: Family,
  choices: [u32],
  first: Int,
  end: Int,
  wanted: Int,
) {
  spec rule = with_choices(choices, 0, end, 1)

  require operation is not :union,
    are_choices(choices, end),
    rule.can_want(a, wanted),
    0 <= first <= a.first_item()

  claim combined(operation, a, rule.wanting(wanted))
    == combined(operation, a, with_choices(choices, first, end, wanted))

  rules_fork(choices, 0, end)
  checking_skips(operation, a, choices, if wanted == 0 { choices[0] + 1 } else { 0 }, end, wanted)
}

// Each half of a check's result is a check of the family's half.
pub proof fn checking_divides(
  operation: Operation,
  a: Family,
  choices: [u32],
  end: Int,
  wanted: Int,
) {
  spec rule = with_choices(choices, 0, end, 1)
  spec item = a.first_item()
  spec left = wanted_after(item, choices, end, wanted)
  spec whole = combined(operation, a, rule.wanting(wanted))

  require operation is not :union, are_choices(choices, end), rule.can_want(a, wanted)
  require a.is_reduced(), a is :split(_, _, _)

  claim rule.can_want(a.lacking(item), wanted) and rule.can_want(a.having(item), left)
  claim whole.is_divided_by(item)
  claim whole.lacking(item) == combined(operation, a.lacking(item), rule.wanting(wanted))
  claim whole.having(item) == combined(operation, a.having(item), rule.wanting(left))

  rules_fork(choices, 0, end)
  checking_starts(operation, a, choices, item, end, wanted)
  checking_starts(operation, a.lacking(item), choices, item + 1, end, wanted)
  checking_starts(operation, a.having(item), choices, item + 1, end, left)

  rest = with_choices(choices, item, end, wanted)
  rules_are_reduced(choices, item, end, wanted)
  rules_are_reduced(choices, item + 1, end, wanted)

  // The rule's halves on this item are what the family's halves want.
  prove rest.lacking(item) == with_choices(choices, item + 1, end, wanted)
  prove rest.having(item) == with_choices(choices, item + 1, end, left)
  if rest is not :empty { combining_divides(operation, a, rest) }
}

// After the last choice, a rule has none of a family's sets, or all that end soon enough.
pub proof fn checking_ends(operation: Operation, a: Family, choices: [u32], end: Int, wanted: Int) {
  spec rule = with_choices(choices, 0, end, 1)

  require operation is not :union, are_choices(choices, end), rule.can_want(a, wanted)
  require a.is_reduced(),
    a.first_item() > choices[choices.size - 1],
    wanted != 0 or a.ends_before(end)
  decreases a.depth()

  claim combined(operation, a, rule.wanting(wanted))
    == combined(operation, a, if wanted == 0 { a } else { :empty })

  if a is :split(item, low, high) {
    checking_divides(operation, a, choices, end, wanted)
    checking_ends(operation, low, choices, end, wanted)
    checking_ends(operation, high, choices, end, wanted_after(item, choices, end, wanted))
  } else {
    checking_starts(operation, a, choices, no_item, end, wanted)
  }
}

// A *rule* is the sets of the items below some count that have exactly one of its *choices*. This
// module has what the pool keeps of one, and what checks and narrowing track as they follow a set.

import ./families { Family, are_choices, family, with_choices }
import ./nodes { Node, NodeId }
import ./reach { Reached }

// What's kept of a rule for as long as it's held.
pub data Rule {
  choices: Choices,
  item_count: Int,

  // The high child of the node for its first choice, which is whatever may follow that choice.
  after_choice: NodeId,
}

pub spec fn Rule.describes(self, list: [Node], described: Family) -> Bool {
  are_choices(@choices.items, @item_count)
    and described == with_choices(@choices.items, 0, @item_count, 1)
    and @after_choice < list.size
    and family(list, @after_choice) == described.wanting(0)
    and described.has_part(described.wanting(0))
}

pub spec fn Rule.becomes(self, live: Reached, moved: Rule) -> Bool {
  moved.after_choice == live.new_id(@after_choice)
    and identical(Rule { ..moved, after_choice: @after_choice }, self)
}

// The choices of a rule, which has at least one.
pub type Choices {
  pub readonly first: u32,
  pub readonly last: u32,
  flags: List<Bool>,
  pub readonly items: ProofOnly<List<u32>>,
}
  claim @items.first() == @first and @items.last() == @last
  claim @first <= @last and every item in @items { @first <= item <= @last }
  claim @flags.size == @last + 1 - @first
    and every at, flag in @flags { flag == @items.has(u32(@first + at)) }

// The items have to be in order.
pub fn Choices.new(items: [u32]) -> Choices {
  claim result.items == items

  last = items[items.size - 1]
  var flags = List.filled(last + 1 - items[0], false)
  for item in items { flags[item - items[0]] = true }

  Choices { first: items[0], last, flags, items: proof_only(items) }
}

pub inline fn Choices.has(self, item: u32) -> Bool {
  claim result == @items.has(item)

  item >= @first and @flags[item - @first]
}

// How many more choices the rest of a set has to have, for the whole set to obey a rule. It's
// `impossible` once the set has broken the rule. A node can be the rest of many sets, so narrowing
// marks it with a bit for each thing that's wanted of it.
pub table Wants | count: Int | bit: u8 {
  one           | 1          | 0b01
  zero          | 0          | 0b10
  impossible    | -1         | 0
}

// What a set wants once it has taken one of the rule's items.
pub inline fn Wants.after(self, is_choice: Bool) -> Wants {
  claim result.count == max(@count - Int(is_choice), -1)

  if not is_choice { self } else if self is :one { :zero } else { :impossible }
}

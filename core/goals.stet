// Says what's wanted of each node, whatever order that's found in. It's all for proofs.

part of wanted

// To narrow the family under `root` by these choices.
pub spec data Goal { list: [Node], root: Int, choices: Choices }

pub spec fn Goal.is_valid(self) -> Bool {
  is_well_formed(@list) and 0 <= @root < @list.size and @choices.last < no_item
}

spec fn Goal.is_for(self, list: [Node], choices: Choices) -> Bool {
  @is_valid()
    and @list == list
    and @choices.items == choices.items
    and @choices.last == choices.last
}

pub spec fn Goal.item(self, id: Int) -> u32 { @list.get(id)?.item else no_item }

pub spec fn Goal.is_choice(self, id: Int) -> Bool { @choices.items.has(@item(id)) }

// What's wanted of a node's high child.
pub spec fn Goal.high_wants(self, id: Int, wants: Wants) -> Wants { wants.after(@is_choice(id)) }

pub spec fn Goal.is_wanted(self, id: Int, wants: Wants) -> Bool {
  opaque

  decreases @root - id
  claim if result {
    terminal_count <= id <= @root < @list.size and @item(id) <= @choices.last
  }

  claim if result { wants is not :impossible }

  terminal_count <= id <= @root < @list.size
    and @item(id) <= @choices.last
    and wants is not :impossible
    and ((id == @root and wants is :one) or any parent in id + 1..@root + 1 {
      (@is_wanted(parent, :one) and @leads(parent, :one, id, wants))
        or (@is_wanted(parent, :zero) and @leads(parent, :zero, id, wants))
    })
}

// Says if this answer of a node is made from that answer of its child.
pub spec fn Goal.leads(self, id: Int, wants: Wants, child: Int, child_wants: Wants) -> Bool {
  @list.get(id) is some(node)
    and ((node.low == child and child_wants == wants)
      or (node.high == child and child_wants == @high_wants(id, wants)))
}

// The mark that a node should get.
pub spec fn Goal.mark_of(self, id: Int) -> u8 {
  if @is_wanted(id, :one) {
    if @is_wanted(id, :zero) { Wants.one.bit + Wants.zero.bit } else { Wants.one.bit }
  } else {
    if @is_wanted(id, :zero) { Wants.zero.bit } else { 0 }
  }
}

spec fn includes(mark: u8, others: u8) -> Bool {
  others == 0 or others == mark or (mark == 3 and others < 3)
}

// No node has a mark that it shouldn't.
spec fn Goal.allows(self, marks: [u8]) -> Bool {
  every id, mark in marks { includes(@mark_of(id), mark) }
}

// The node's children have the marks that its own calls for.
spec fn Goal.has_passed(self, marks: [u8], id: Int) -> Bool {
  mark = marks.get(id) else 0
  node = @list.get(id) else return mark == 0
  @is_marked(marks, node.low, mark)
    and @is_marked(marks, node.high, high_mark(mark, @is_choice(id)))
}

spec fn Goal.is_marked(self, marks: [u8], id: Int, bits: u8) -> Bool {
  @item(id) > @choices.last or includes(marks.get(id) else 0, bits)
}

spec fn Goal.is_child_of_lane(self, first: Int, lanes: u64, id: Int) -> Bool {
  any parent in first..first + group_size {
    has_bit(lanes, parent - first)
      and is_parent(@list, parent, id)
      and id < parent
      and @item(id) > @item(parent)
  }
}

spec fn is_parent(list: [Node], parent: Int, id: Int) -> Bool {
  list.get(parent) is some(node) and has_child(node, id)
}

spec fn has_parent_in(list: [Node], start: Int, end: Int, id: Int) -> Bool {
  any parent in start..end { is_parent(list, parent, id) }
}

spec fn is_child_of_group(list: [Node], group: Int, id: Int) -> Bool {
  has_parent_in(list, group * group_size, (group + 1) * group_size, id)
}

// The marks from `start` until `end` may have gained bits, and the others are as they were.
spec fn only_grow(marks: [u8], before: [u8], start: Int, end: Int) -> Bool {
  marks.size == before.size and every id, mark in marks {
    if start <= id < end { includes(mark, before[id]) } else { mark == before[id] }
  }
}

// These groups' nodes and their children have no marks, and no other has gained one.
spec fn are_unmarked(list: [Node], groups: [Size], marks: [u8], before: [u8]) -> Bool {
  marks.size == before.size and every id, mark in marks {
    mark == 0
      or (mark == before[id]
        and (id >= list.size or not groups.has(id / group_size))
        and every group in groups { not is_child_of_group(list, group, id) })
  }
}

pub proof fn Goal.wants_children(self, id: Int, wants: Wants) {
  require @is_valid(), @is_wanted(id, wants)
  claim @item(@list[id].low) > @choices.last or @is_wanted(@list[id].low, wants)
  claim @item(@list[id].high) > @choices.last
    or @high_wants(id, wants) is :impossible
    or @is_wanted(@list[id].high, @high_wants(id, wants))
}

proof fn Goal.passes_mark(self, id: Int, mark: u8) {
  require @is_valid(), mark != 0, includes(@mark_of(id), mark)
  claim terminal_count <= id < @list.size
  claim @item(@list[id].low) > @choices.last or includes(@mark_of(@list[id].low), mark)
  claim @item(@list[id].high) > @choices.last
    or includes(@mark_of(@list[id].high), high_mark(mark, @is_choice(id)))
}

// Each wanted node is a part of the root's family.
pub proof fn Goal.starts_at_root(self, id: Int) {
  require @is_valid()
  decreases @root - id
  claim if @mark_of(id) != 0 {
    @is_wanted(@root, :one) and family(@list, @root).has_part(family(@list, id))
  }

  prove every parent in id + 1..@root + 1 {
    if @mark_of(parent) != 0 and (@list[parent].low == id or @list[parent].high == id) {
      @is_wanted(@root, :one) and family(@list, @root).has_part(family(@list, id))
    }
  } by {
    @starts_at_root(parent)
    family(@list, @root).has_parts_of(family(@list, parent), family(@list, id))
  }
}

proof fn Goal.wants_one_early(self, whole_from: Int, early_from: Int, id: Int) {
  require @is_valid(), is_whole(@list, whole_from, @root), whole_from <= early_from <= id <= @root
  require @item(@root) <= @choices.last
  require early_from == @root
    or every early in early_from..@root + 1 { @item(early) < @choices.first }
  decreases @root - id
  claim @mark_of(id) == Wants.one.bit

  prove every parent in id + 1..@root + 1 { @mark_of(parent) == Wants.one.bit } by {
    @wants_one_early(whole_from, early_from, parent)
  }
}

// Once every mark has been passed on, no bit is missing.
proof fn Goal.needs_all_marks(self, marks: [u8], id: Int) {
  require @is_valid(),
    @allows(marks),
    @root < marks.size,
    marks[@root] == Wants.one.bit,
    0 <= id < marks.size
  require every marked, mark in marks { mark == 0 or @has_passed(marks, marked) }
  decreases marks.size - id
  claim marks[id] == @mark_of(id)

  prove every parent in id + 1..@root + 1 { marks[parent] == @mark_of(parent) } by {
    @needs_all_marks(marks, parent)
  }
}

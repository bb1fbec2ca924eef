// A list that packs each entry into 12 bytes. Its three ids take all of those bits, so the ones
// that are differences are marked apart, and a pool that takes no difference pays nothing for that.

part of memo

data PackedEntry { first: NodeId, second: NodeId, answer: NodeId }

pub type EntryList { packed: List<PackedEntry>, differences: BitSet = BitSet.new() }

// The entries, unpacked.
pub spec fn EntryList.all(self) -> [Entry] {
  opaque

  claim result.size == @packed.size

  range_list(0, @packed.size).map(at => @packed[at].unpacked(@differences.has(at)))
}

inline fn Entry.packed(self) -> PackedEntry {
  PackedEntry { first: @question.first, second: @question.second, answer: @answer }
}

inline fn PackedEntry.unpacked(self, is_difference: Bool) -> Entry {
  Entry { question: Question { first: @first, second: @second, is_difference }, answer: @answer }
}

fn EntryList.new(size: Size) -> EntryList {
  claim result.size() == size and every entry in result.all() { entry == unused }

  EntryList { packed: List.filled(size, unused.packed()) }
}

pub inline fn EntryList.size(self) -> Size { @packed.size }

pub inline fn EntryList.at(self, at: Int) -> Entry {
  claim 0 <= at < @size() and result == @all()[at]

  @packed[at].unpacked(@differences.has(at))
}

// Returns the entry's answer, if it's for this question. It only waits for the entry's mark if the
// operands match.
inline fn EntryList.answer_at(self, at: Int, question: Question) -> NodeId? {
  claim 0 <= at < @size()
  claim result == if @all()[at].question == question { some(@all()[at].answer) } else { none }

  PackedEntry { first, second, answer } = @packed[at]
  if first != question.first or second != question.second { return none }
  if @differences.has(at) == question.is_difference { answer } else { none }
}

inline fn EntryList.prefetch(self, at: Int) { @packed.prefetch(at) }

inline fn EntryList.set(edit self, at: Int, entry: Entry) {
  claim 0 <= at < @size() and @all() == (old @all()).with_item_at(at, entry)

  @packed[at] = entry.packed()
  if entry.question.is_difference { @differences.add(at) } else { @differences.remove(at) }
}

inline fn EntryList.push(edit self, entry: Entry) {
  claim @all() == old @all() + [entry]

  @packed.push(entry.packed())
  @set(@size() - 1, entry)
}

fn EntryList.list(self) -> List<Entry> { List.filled_by(@size(), at => @at(at)) }

type SmallId = u32 where it < 6
data Asked { operation: Operation, a: SmallId, b: SmallId, answer: NodeId }

test "a question gets its latest answer, or none" (history: List<Asked>) {
  var memo = Memo { entries: EntryList.new(4), max_size: 4 }, latest = Map<Question, NodeId>()
  for asked in history {
    if asked.a == asked.b { continue }
    question = Question(asked.operation, asked.a, asked.b)
    expect memo.recall(question) is none or memo.recall(question) == latest.get(question)
    memo.remember(question, asked.answer)
    latest[question] = asked.answer
    expect memo.recall(question) == asked.answer
    swapped = Question(asked.operation, asked.b, asked.a)
    expect if asked.operation is :difference {
      memo.recall(swapped) is none or memo.recall(swapped) == latest.get(swapped)
    } else {
      memo.recall(swapped) == asked.answer
    }
  }
}

test "growing loses no result" {
  var memo = Memo.new(128)
  operation = each(Operation.all)
  for id in 2..100 { memo.remember(Question(operation, u32(id), 200), u32(id)) }
  known = memo.entries.list().filter(entry => entry != unused)
  memo.expect_results(1000)
  expect memo.entries.size() == 128
  expect known.size > 32 and known.all(entry => memo.recall(entry.question) == entry.answer)
}

test "it stays between its smallest and largest sizes" {
  var memo = Memo.new(1000)
  for _ in 0..20 { memo.expect_results(1_000_000) }
  expect memo.entries.size() == 1000
  for _ in 0..20 { memo.shrink_toward(0) }
  expect memo.entries.size() == 64
}

test "a sweep keeps the results that name only live nodes, though their slots change" {
  var list = nodes.NodeList.new(), memo = Memo.new(64), marks = List<u8>()
  for item in 0..200 { list.push(nodes.Node { item: u32(item), low: 0, high: 1 }) }
  operation = each(Operation.all)
  for id in 2..100 {
    memo.remember(Question(operation, u32(id), 200), u32(id + 100))
  }

  known = memo.entries.list().filter(entry => entry != unused)

  live = Reached(
    list,
    List.filled_by(201, id => u32(id)).filter(id => id % 10 != 5),
    reach.Settled.new(),
    edit marks,
  )
  memo.purge(live)
  memo.renumber(live)
  kept = known.filter(entry => live.has(entry.answer))
  expect kept.size > 32 and memo.entries.list().count(entry => entry != unused) == kept.size
  expect not memo.passed.is_empty()
  for entry in kept {
    expect memo.recall(entry.question.renumbered(live)) == live.rank(entry.answer)
  }
}

type SmallId = u32 where it < 6
data Asked { operation: Operation, a: SmallId, b: SmallId, answer: NodeId }

test "a question gets its latest answer, or none" (history: List<Asked>) {
  var memo = Memo { entries: List.filled(4, unused), max_size: 4 }, latest = Map<Question, NodeId>()
  for asked in history {
    if asked.a == asked.b { continue }
    question = Question(asked.operation, asked.a, asked.b)
    expect memo.recall(question) is none or memo.recall(question) == latest.get(question)
    memo.remember(question, asked.answer)
    latest[question] = asked.answer
    expect memo.recall(Question(asked.operation, asked.b, asked.a)) == asked.answer
  }
}

test "growing loses no result" {
  var memo = Memo.new(128)
  for id in 2..100 { memo.remember(Question(:union, u32(id), 200), u32(id)) }
  known = memo.entries.filter(entry => entry != unused)
  memo.expect_results(1000)
  expect memo.entries.size == 128
  expect known.size > 32 and known.all(entry => memo.recall(entry.question) == entry.answer)
}

test "it stays between its smallest and largest sizes" {
  var memo = Memo.new(1000)
  for _ in 0..20 { memo.expect_results(1_000_000) }
  expect memo.entries.size == 512
  for _ in 0..20 { memo.shrink_toward(0) }
  expect memo.entries.size == 64
}

type SmallId = u32 where it < 6
data Asked { operation: Operation, a: SmallId, b: SmallId, answer: NodeId }

test "a question gets its latest answer, or none" (history: List<Asked>) {
  var memo = Memo.new(4), latest = Map<Question, NodeId>()
  for asked in history {
    if asked.a == asked.b { continue }
    question = Question(asked.operation, asked.a, asked.b)
    expect memo.recall(question) is none or memo.recall(question) == latest.get(question)
    memo.remember(question, asked.answer)
    latest[question] = asked.answer
    expect memo.recall(Question(asked.operation, asked.b, asked.a)) == asked.answer
  }
}

test "growing loses no result" {
  var memo = Memo.new(64)
  for id in 2..100 { memo.remember(Question(:union, u32(id), 200), u32(id)) }
  known = memo.entries.filter(entry => entry != unused)
  memo.resize(128)
  expect known.size > 32 and known.all(entry => memo.recall(entry.question) == entry.answer)
}

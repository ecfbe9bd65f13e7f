test "a watcher who falls behind is told how many lines were missed" {
  var news = News(), tx = Tx.for_test()
  news.publish(edit tx, List.filled_by(max_lines + 3, i => "line {i}"))
  expect news.since(1).text.starts_with("EVENT missed lines=2\nline 3\n")
  expect news.since(3).text.starts_with("line 3\n")
  expect news.since(news.end() - 1).text == "line {max_lines + 2}\n"
  expect news.since(news.end()).text == ""
}

type LineSize = Int where 0 <= it <= 11_000  // The longest is for a piece on 256 ropes.
type LineCount = Int where 0 <= it <= 100

test "however long the lines, a watcher gets each one once, in order, a little at a time" (
  bursts: [(LineCount, LineSize); 3],
) {
  var news = News(), tx = Tx.for_test(), lines = List<Text>()
  for (count, size) in bursts {
    burst = List.filled_by(count, i => "{lines.size + i}".pad_end(size, '.'))
    news.publish(edit tx, burst)
    lines.append(burst)
  }

  var position = 0, received = ""
  while position < news.end() {
    batch = news.since(position)
    expect batch.next > position and batch.text.size < 128 << 10
    received.add(batch.text)
    position = batch.next
  }

  expect received == lines.map(line => "{line}\n").join("")
}

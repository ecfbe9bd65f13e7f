test "a watcher who falls behind is told how many lines were missed" {
  var news = News(), tx = Tx.for_test()
  news.publish(edit tx, List.filled_by(max_lines + 3, i => "line {i}"))
  expect news.since(1).starts_with("EVENT missed lines=2\nline 3\n")
  expect news.since(3).starts_with("line 3\n")
  expect news.since(news.end() - 1) == "line {max_lines + 2}\n"
  expect news.since(news.end()) == ""
}

// The latest lines for watchers. They all read the one queue, each from a position of their own, so
// a slow watcher costs nothing and delays nobody.
import shared_state { Queue, Tx, Visitor }
import tasks
import ./report

const max_lines = 10_000
const batch_size = 64 << 10

pub const published = tasks.Notify.new()

pub type News { lines: Queue<Text> = Queue(), dropped: Int = 0 }

pub fn News.new() -> News { News {} }

pub fn News.visit_tables(edit self, edit visitor: Visitor) { @lines.visit(edit visitor) }

// The position of a watcher who has read everything.
pub fn News.end(self) -> Int { @dropped + @lines.size() }

pub fn News.publish(edit self, edit tx: Tx, take lines: List<Text>) {
  if lines.is_empty() { return }
  for line in take lines { @lines.push_back(line) }
  while @lines.size() > max_lines {
    @lines.pop_front()
    @dropped += 1
  }

  tx.wake_all(published)
}

// Lines for a watcher, and its position once it has been sent them.
pub data Batch { text: Text, next: Int }

// Stops once it has `batch_size` bytes, since a backlog can be more than a connection may hold.
pub fn News.since(self, position: Int) -> Batch {
  var text = ""
  if position < @dropped { text.add("{report.missed(@dropped - position)}\n") }
  for index in max(position - @dropped, 0)..@lines.size() {
    if text.size >= batch_size { return Batch { text, next: @dropped + index } }
    text.add("{@lines.get(index) else panic("the index is within the queue")}\n")
  }

  Batch { text, next: @end() }
}

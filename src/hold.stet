// An operator's hold-to-run button.
//
// TCP may deliver a signal long after it was sent, so arriving isn't enough to make one fresh. Each
// reply has a new stamp, and a signal counts only if it quotes the latest while that's still new.

// How long a signal keeps things moving, and how long a stamp can be quoted.
pub const lifetime = 500ms

pub type Button {
  pub readonly stamp: Int,
  pub readonly stamped_at: Duration,
  pub readonly held_until: Duration,
}

pub fn Button.new(stamp: Int, now: Duration) -> Button {
  Button { stamp, stamped_at: now, held_until: now }
}

pub fn Button.is_held(self, now: Duration) -> Bool { now < @held_until }

pub fn Button.signal(edit self, quoted: Int?, next_stamp: Int, now: Duration) {
  if quoted == @stamp and now - @stamped_at < lifetime { @held_until = now + lifetime }
  @stamp = next_stamp
  @stamped_at = now
}

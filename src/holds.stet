// Times how long one sender is held back. Times count from the start of the session.

pub type Holds {
  pub readonly total: Duration = 0s,     // of the holds that have stopped
  pub readonly since: Duration? = none,  // when the one that's running began
}

pub fn Holds.new() -> Holds { Holds {} }

// Whether a hold that began or stopped did so at `now`, and only one that stopped was added up.
pub spec fn Holds.changed_only_at(self, now: Duration, before: Holds) -> Bool {
  if before.since is some(began) and @since is none {
    @total == before.total + (now - began)
  } else {
    @total == before.total and (@since is none or @since == (before.since else now))
  }
}

pub fn Holds.start(edit self, now: Duration) {
  if @since is none { @since = now }
}

pub fn Holds.stop(edit self, now: Duration) {
  if @since.take() is some(began) { @total += now - began }
}

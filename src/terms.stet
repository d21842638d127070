// What the operator decides for every session, and the rule that picks a pace. None of it is
// secret.
import /share/cell

// The relay stops reading from a sender while this many of its bytes wait for cells.
pub const max_backlog = 1 << 20

// The time from one cell to the next.
pub type Pace = Duration where 1ms <= it <= 1m, "must be from 1ms to 1m"
pub type Interval = Duration where 0s < it <= 24h, "must be above 0s and at most 24h"
pub type Allowance = Int where 0 <= it <= 1_000_000
pub type IdleTime = Duration where 1ms <= it <= 24h, "must be from 1ms to 24h"

// The paces that a session may choose from, fastest first.
pub type Menu = List<Pace> where 1 <= it.size <= 8 and it.is_sorted()

pub data Terms {
  menu: Menu,
  interval: Interval,      // the least time between two checkpoints
  allowance: Allowance,    // how many choices of pace a session may make
  idle: IdleTime? = none,  // how long a session may be quiet, if there's a limit
} where interval >= menu[menu.size - 1] * 10

pub fn Terms.slowest(self) -> Pace { @menu[@menu.size - 1] }

// Whether one interval's cells at this pace have room for the backlog. A backlog that has reached
// its limit has no known size, since the sender is holding the rest.
fn Terms.can_clear(self, pace: Pace, backlog: Size) -> Bool {
  claim result == (backlog < 1 << 20 and backlog <= @interval / pace * 1021)

  backlog < max_backlog and backlog.ceil_div(cell.capacity) <= @interval / pace
}

// Returns the slowest pace that can clear the backlog by the next checkpoint, or else the fastest.
pub fn Terms.choose_pace(self, backlog: Size) -> Pace {
  claim @menu.has(result)
  claim @can_clear(result, backlog) or result == @menu[0]
  claim every pace in @menu {
    if @can_clear(pace, backlog) { pace <= result }
  }

  @menu.last_where(pace => @can_clear(pace, backlog)) else @menu[0]
}

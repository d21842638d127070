// A slow, plain session, written from README.md and NOTES.md. It calls none of the relay's code.
import ./account { Budget }
import ./meter { Tally }
import ./report { Ending, Report }
import ./terms { Terms }

// `end` is how long the stream was with this message in it, and `left` is its last cell's time.
data Message { size: Size, end: Size, arrived: Duration, left: Duration? = none }

// One caller, and what is on its way to it.
data Party {
  is_connected: Bool = true,
  has_finished: Bool = false,
  is_too_large: Bool = false,
  stream: List<u8> = [],
  cut: Size = 0,
  messages: List<Message> = [],
  cells: Size = 0,
  payloads: List<List<u8>> = [],
  written: Size = 0,         // how much of the stream
  held_back: Duration = 0s,  // how long its peer was
}

fn Party.backlog(self) -> Size { @stream.size - @cut }

fn Party.is_at_fault(self) -> Bool { @is_too_large or not @is_connected }

fn Party.get_cell(edit self, due: Duration) {
  payload = copy @stream[@cut..].first_items(1021)
  @cut += payload.size
  if not @is_connected { return }
  @cells += 1
  @payloads.push(payload)
  for edit message in @messages {
    if message.left is none and message.end <= @cut { message.left = due }
  }
}

fn Party.tally(self) -> Tally {
  carried = @messages.filter(message => message.end <= @written)
  delays = carried.filter_map(message => message.left.map(left => left - message.arrived))
  bytes = carried.sum(message => message.size)
  Tally {
    cells: @cells,
    messages: delays.size,
    message_bytes: bytes,
    wasted_bytes: @cells * 1024 - bytes,
    total_delay_ms: delays.sum(delay => delay.micros()) / 1000,
    max_delay_ms: (delays.max() else 0s).ms(),
    held_back_ms: @held_back.ms(),
    undelivered: @messages.size - carried.size,
  }
}

// A pair's balance. `next_bit` is when one comes back, unless it's full.
pub data Purse { budget: Budget, left: Int, next_bit: MonotonicTime? = none, paid: Int = 0 }

pub fn Purse.new(budget: Budget) -> Purse { Purse { budget, left: budget.bits } }

pub fn Purse.refill_until(edit self, now: MonotonicTime) {
  while @next_bit is some(time) and time <= now {
    @left += 1
    @next_bit = if @left == @budget.bits { none } else { time + @budget.refill }
  }
}

pub fn Purse.pay_bit(edit self, now: MonotonicTime) {
  if @left == @budget.bits { @next_bit = now + @budget.refill }
  @left -= 1
  @paid += 1
}

pub type Model {
  terms: Terms,
  parties: [Party; 2] = [Party {}, Party {}],
  checkpoints: List<Duration> = [],
  picks: List<Duration> = [],
  busy_cells: List<Duration> = [],  // when each cell that carried more than filler was due
  now: Duration = 0s,
  pub readonly due: Duration,
  pub readonly ending: Ending? = none,
  pub is_stopping: Bool = false,
  started: MonotonicTime,
  pub readonly purse: Purse?,  // as it was at the last payment or checkpoint
}

pub fn Model.new(terms: Terms, started: MonotonicTime, purse: Purse?) -> Model {
  var model = Model { terms, due: terms.menu[terms.menu.size - 1], started, purse }
  model.pay(1, 0s)
  model
}

fn Model.pay(edit self, bits: Int, time: Duration) {
  edit purse = @purse else return
  purse.refill_until(@started + time)
  for _ in 0..bits { purse.pay_bit(@started + time) }
}

fn Model.balance(self) -> Int? {
  var purse = copy try @purse
  purse.refill_until(@started + @due)
  purse.left
}

pub fn Model.is_listening_to(self, side: Int) -> Bool {
  @ending is none and not @parties[side].has_finished and not @parties[side].is_too_large
}

pub fn Model.is_held_back(self, side: Int) -> Bool {
  @is_listening_to(side) and @parties[side].is_connected and @parties[1 - side].backlog() >= 1 << 20
}

fn Model.pass_time(edit self, until: Duration) {
  for side in 0..2 {
    if @is_held_back(side) { @parties[1 - side].held_back += until - @now }
  }

  @now = until
}

pub fn Model.send(edit self, side: Int, body: [u8], now: Duration) {
  if not @is_listening_to(side) { return }
  edit peer = @parties[1 - side]
  peer.stream.put_be32(u32(body.size))
  peer.stream.extend(body)
  peer.messages.push(Message { size: body.size, end: peer.stream.size, arrived: now })
}

pub fn Model.finish(edit self, side: Int) {
  if not @is_listening_to(side) { return }
  @parties[1 - side].stream.extend([255, 255, 255, 255])
  @parties[side].has_finished = true
}

pub fn Model.send_too_much(edit self, side: Int) {
  if @is_listening_to(side) { @parties[side].is_too_large = true }
}

pub fn Model.leave(edit self, side: Int) { @parties[side].is_connected = false }

pub fn Model.take_payloads(edit self, side: Int) -> List<List<u8>> {
  replace(edit @parties[side].payloads, [])
}

pub fn Model.write(edit self, side: Int, payload: [u8]) { @parties[side].written += payload.size }

// If a caller has spoken while these cells were overdue, none of them is idle.
pub fn Model.run_until(edit self, now: Duration, has_spoken: Bool = false) {
  var overdue = 0
  while @ending is none and @due <= now {
    @pass_time(@due)
    overdue += 1
    is_checkpoint = @due >= (@checkpoints.last() else 0s) + @terms.interval
    @ending = if @is_stopping { :shutdown } else if is_checkpoint { @reason_to_end() } else { none }
    is_idle = is_checkpoint and not has_spoken and @has_been_quiet_too_long()
    if @ending is none and is_idle { @ending = :idle }
    costs_a_bit = is_checkpoint and any n in 1..40 { @checkpoints.size + 1 == (1 << n) - 1 }
    if @ending is none and costs_a_bit and @balance() == 0 { @ending = :budget_spent }
    if @ending is none and overdue > 4096 { @ending = :relay_stalled }
    if @ending is not none {
      for edit party in @parties {
        if party.is_connected { party.cells += 1 }
      }

      return
    }

    was_full = @parties.any(party => party.backlog() >= 1 << 20)
    for edit party in @parties {
      party.get_cell(@due)
      if party.is_connected and party.payloads.last() is some(payload) and not payload.is_empty() {
        @busy_cells.push(@due)
      }
    }

    if is_checkpoint {
      @checkpoints.push(@due)
      if costs_a_bit { @pay(1, @due) }
      price = bits_for(@terms.menu.size)
      if @picks.size < @terms.allowance and (@balance() is not some(left) or left - price >= 1) {
        @pay(price, @due)
        @picks.push(if was_full { @terms.menu[0] } else { @best_pace() })
      }
    }

    @due += @picks.last() else @terms.menu[@terms.menu.size - 1]
  }

  @pass_time(now)
}

fn Model.reason_to_end(self) -> Ending? {
  for side, party in @parties {
    peer = @parties[1 - side]
    has_it_all = party.written == party.stream.size and (peer.has_finished or peer.is_at_fault())
    if not has_it_all and not party.is_at_fault() { return none }
  }

  for party in @parties {
    if party.is_too_large { return :message_too_large }
    if not party.is_connected { return :caller_left }
  }

  :finished
}

fn Model.has_been_quiet_too_long(self) -> Bool {
  if @parties.any(party => party.is_connected and party.written < party.stream.size) {
    return false
  }

  @terms.idle is some(idle) and @due >= (@busy_cells.max() else 0s) + idle
}

fn Model.best_pace(self) -> Duration {
  for pace in reverse @terms.menu {
    if @parties.all(party => party.backlog() <= @terms.interval / pace * 1021) { return pace }
  }

  @terms.menu[0]
}

// The fewest bits that can tell this many things apart.
fn bits_for(things: Int) -> Int {
  var bits = 0
  while 1 << bits < things { bits += 1 }
  bits
}

pub fn Model.report(self, side: Int) -> Report {
  last_checkpoint = @checkpoints.size + 1
  Report {
    ending: @ending else if @is_stopping { :shutdown } else { :caller_left },
    duration_ms: @due.ms(),
    pace_choices: @picks.size,
    allowance: @terms.allowance,
    revealed_bits: @picks.size * bits_for(@terms.menu.size) + bits_for(last_checkpoint + 1),
    pair_revealed_bits: @purse?.paid,
    budget_left: @balance(),
    sent: @parties[1 - side].tally(),
    received: @parties[side].tally(),
  }
}

// When a session's cells are due. Times count from the start of the session.
//
// A checkpoint is the first cell that's due an interval or more after the last checkpoint. Only
// there may the pace change or the session end, so only there can timing reveal anything.
import ./account { Account }
import ./terms { Pace, Terms }

// A cell that has come due, and the pace from it to the next one.
pub data Beat { due: Duration, pace: Pace, is_choice: Bool }

// The account that a session pays from, and when the session started.
pub data Tab { account: Account, started: MonotonicTime }

pub fn Tab.balance(self, time: Duration) -> Int { @account.balance(@started + time) }

pub type Schedule {
  pub readonly terms: Terms,
  pub readonly pace: Pace,
  pub readonly due: Duration,  // the time of the next cell
  pub readonly last_checkpoint: Duration = 0s,
  pub readonly checkpoints: Size = 0,
  pub readonly choices: Size = 0,
  pub readonly tab: Tab?,  // none if there's no budget
  pub readonly past: ProofOnly<List<Beat>> = proof_only([]),
  pub readonly paid_before: ProofOnly<Int>,  // by the pair's earlier sessions
}
  claim @terms.menu.has(@pace)
  claim @choices <= min(@checkpoints, @terms.allowance)
  claim if @tab is none { @choices == min(@checkpoints, @terms.allowance) }

  // The session has paid for just what it has revealed, and with bits that the pair had.
  claim if @tab is some(tab) {
    tab.account.paid == @paid_before + bits_for(@terms, @choices, @checkpoints)
      and tab.balance(@due) >= 0
  }

  // From the first cell to the next one, each is due one pace after the last.
  claim @due == due_after(@terms, @past) and @pace == pace_after(@terms, @past)
  claim every i, beat in @past { beat.due == due_after(@terms, @past[..i]) }

  // The pace changes only by a choice. All of those are counted, and they're widely spaced.
  claim every i, beat in @past {
    beat.is_choice or beat.pace == pace_after(@terms, @past[..i])
  }
  claim @past.count(beat => beat.is_choice) == @choices
  claim every i, beat in @past {
    if beat.is_choice {
      @terms.interval <= beat.due <= @last_checkpoint and every earlier in @past[..i] {
        if earlier.is_choice { beat.due - earlier.due >= @terms.interval }
      }
    }
  }

  claim 0s <= @last_checkpoint <= @due
  claim @due - @last_checkpoint < @terms.interval + @pace

spec fn pace_after(terms: Terms, past: [Beat]) -> Duration {
  if past.last() is some(last) { last.pace } else { terms.menu[terms.menu.size - 1] }
}

spec fn due_after(terms: Terms, past: [Beat]) -> Duration {
  if past.last() is some(last) { last.due + last.pace } else { pace_after(terms, past) }
}

spec fn bits_for(terms: Terms, choices: Int, checkpoints: Int) -> Int {
  choices * (terms.menu.size - 1).bit_width() + (checkpoints + 1).bit_width()
}

// Whether this is the earlier schedule, with none or more cells since.
pub spec fn Schedule.follows(self, earlier: Schedule) -> Bool {
  @terms == earlier.terms
    and earlier.past.is_prefix_of(@past)
    and earlier.choices <= @choices <= @terms.allowance
    and (@choices > earlier.choices or @pace == earlier.pace)
    and @paid_before == earlier.paid_before
    and if earlier.tab is some(was) {
      @tab is some(tab) and tab.started == was.started and tab.account.follows(was.account)
    } else {
      @tab is none
    }
}

pub fn Schedule.new(terms: Terms, take tab: Tab? = none) -> Schedule {
  proved require if tab is some(given) { given.balance(0s) >= 1 }
  claim result.terms == terms and result.choices == 0 and result.past.is_empty()
  claim result.pace == terms.slowest() and result.due == result.pace

  // Starting costs one bit.
  claim if old tab is some(given) {
    result.tab is some(opened)
      and opened.started == given.started
      and result.paid_before == given.account.paid
      and opened.account.paid == given.account.paid + 1
      and opened.account.has_paid_only_at(given.started, given.account)
  } else {
    result.tab is none
  }

  spec earlier = tab?.account.paid else 0
  if edit tab is some(opened) { opened.account.pay(1, opened.started) }
  Schedule {
    terms,
    pace: terms.slowest(),
    due: terms.slowest(),
    tab,
    paid_before: proof_only(earlier),
  }
}

pub fn Schedule.is_at_checkpoint(self) -> Bool { @due - @last_checkpoint >= @terms.interval }

// The balance when the next cell is due, or none if there's no budget.
pub fn Schedule.balance(self) -> Int? { @tab.map(tab => tab.balance(@due)) }

fn Schedule.has_bits(self, bits: Int) -> Bool { @balance() is not some(left) or left >= bits }

fn Schedule.choice_bits(self) -> Int { (@terms.menu.size - 1).bit_width() }

// Whether the next cell is checkpoint 1, 3, 7, 15 or another that's one short of a power of two.
pub spec fn Schedule.is_at_toll(self) -> Bool {
  @due - @last_checkpoint >= @terms.interval
    and @checkpoints + 2 == 1 << (@checkpoints + 1).bit_width()
}

// What it costs to go on past the next cell: how many more bits a later ending takes to write down.
fn Schedule.toll(self) -> Int {
  claim result == if @is_at_toll() { 1 } else { 0 }

  if not @is_at_checkpoint() { return 0 }
  (@checkpoints + 2).bit_width() - (@checkpoints + 1).bit_width()
}

pub fn Schedule.can_go_on(self) -> Bool {
  claim result == not (@is_at_toll() and @balance() == 0)

  not @is_at_checkpoint() or @has_bits(@toll())
}

// Moves on from the cell that was due to the next one.
pub fn Schedule.advance(edit self, backlog: Size) {
  proved require @can_go_on()
  claim @due == old @due + @pace
  claim @past
    == old @past + [Beat { due: old @due, pace: @pace, is_choice: @choices > old @choices }]

  // The pace changes only by a choice that's counted, and never once the allowance is spent.
  claim @choices == old @choices + 1 or (@choices == old @choices and @pace == old @pace)
  claim if old @choices == @terms.allowance { @pace == old @pace }

  // The first cell that's due an interval or more after the last checkpoint is the next one.
  spec is_checkpoint = old @due - old @last_checkpoint >= old @terms.interval
  claim @last_checkpoint == if is_checkpoint { old @due } else { old @last_checkpoint }
  claim @checkpoints == old @checkpoints + if is_checkpoint { 1 } else { 0 }

  // Only a checkpoint chooses, so choices are an interval or more apart. Each does, by the backlog,
  // while the allowance lasts and paying for both going on and the choice would leave a bit.
  spec toll = if (old self).is_at_toll() { 1 } else { 0 }
  spec price = ((old @terms).menu.size - 1).bit_width()
  spec can_afford = (old self).balance() is not some(left) or left - toll - price >= 1
  claim (@choices != old @choices)
    == (is_checkpoint and old @choices < @terms.allowance and can_afford)
  claim if @choices != old @choices { @pace == @terms.choose_pace(backlog) }

  // Nothing else is paid for, and all is paid at the time that the cell was due.
  claim @follows(old self)
  claim if old @tab is some(was) and @tab is some(tab) {
    tab.account.paid == was.account.paid + toll + (@choices - old @choices) * price
      and tab.account.has_paid_only_at(was.started + old @due, was.account)
  }

  spec earlier_choices = @choices
  if @is_at_checkpoint() {
    with_choice = @toll() + @choice_bits()
    chooses = @choices < @terms.allowance and @has_bits(with_choice + 1)
    cost = if chooses { with_choice } else { @toll() }
    if edit @tab is some(tab) { tab.account.pay(cost, tab.started + @due) }
    @last_checkpoint = @due
    @checkpoints += 1

    // Keeping the same pace tells an observer as much as changing it, so it spends a choice too.
    if chooses {
      @choices += 1
      @pace = @terms.choose_pace(backlog)
    }
  }

  @past =
    proof_only(@past + [Beat { due: @due, pace: @pace, is_choice: @choices > earlier_choices }])
  @due += @pace
}

// The most that the schedule can have revealed, if the session ends by its next checkpoint. The
// time of every cell follows from the terms, the pair's earlier payments, the pace that each choice
// picked and the number of the last checkpoint. This is how many bits the last two take to write
// down.
pub fn Schedule.revealed_bits(self) -> Int {
  // The bits can tell apart every session that ends by then, whatever paces it picked.
  claim result >= 0 and 1 << result > @terms.menu.size.power(@choices) * (@checkpoints + 1)
  claim if @tab is some(tab) { tab.account.paid == @paid_before + result }

  choice_bits = @choice_bits()
  ending_bits = (@checkpoints + 1).bit_width()
  proof bits_cover_picks(@terms.menu.size, choice_bits, @choices)
  proof pow2_of_sum(@choices * choice_bits, ending_bits)
  prove 1 << ending_bits > @checkpoints + 1
  @choices * choice_bits + ending_bits
}

proof fn bits_cover_picks(paces: Int, bits: Int, picks: Int) {
  require bits >= 0 and picks >= 0 and 1 <= paces <= 1 << bits
  claim 1 <= paces.power(picks) <= 1 << (picks * bits)

  if picks > 0 { bits_cover_picks(paces, bits, picks - 1) }
}

// The harm: whatever two sessions on one schedule have waiting, an observer can't tell them apart
// by their next cell, unless both have been charged for a choice and picked different paces.
pub fn backlog_shows_only_in_choices(
  schedule: Schedule,
  backlog: Size,
  other: Size,
) -> ProofOnly<Bool> {
  claim result

  if not schedule.can_go_on() { return proof_only(true) }  // The next cell is the last for both.
  var one = copy schedule, another = copy schedule
  one.advance(backlog)
  another.advance(other)
  are_charged = one.choices == schedule.choices + 1 and another.choices == one.choices
  proof_only(identical(one, another) or (are_charged and one.pace != another.pace))
}

// When a session's cells are due. Times count from the start of the session.
//
// A checkpoint is the first cell that's due an interval or more after the last checkpoint. Only
// there may the pace change or the session end, so only there can timing reveal anything.
import ./terms { Pace, Terms }

pub type Schedule {
  pub readonly terms: Terms,
  pub readonly pace: Pace,
  pub readonly due: Duration,  // the time of the next cell
  pub readonly last_checkpoint: Duration = 0s,
  pub readonly checkpoints: Size = 0,
  pub readonly choices: Size = 0,
}
  claim @terms.menu.has(@pace)
  claim @choices <= @terms.allowance
  claim @choices == min(@checkpoints, @terms.allowance)

pub fn Schedule.new(terms: Terms) -> Schedule {
  claim result.terms == terms and result.choices == 0
  claim result.pace == terms.slowest() and result.due == result.pace

  Schedule { terms, pace: terms.slowest(), due: terms.slowest() }
}

pub fn Schedule.is_at_checkpoint(self) -> Bool { @due - @last_checkpoint >= @terms.interval }

// Moves on from the cell that was due to the next one.
pub fn Schedule.advance(edit self, backlog: Size) {
  claim @terms == old @terms
  claim @due == old @due + @pace

  // The pace changes only by a choice that's counted, and never once the allowance is spent.
  claim @choices == old @choices + 1 or (@choices == old @choices and @pace == old @pace)
  claim if old @choices == @terms.allowance { @pace == old @pace }

  // Choices are an interval or more apart.
  claim if @choices != old @choices { @last_checkpoint == old @due }
  claim @last_checkpoint == old @last_checkpoint
    or (@last_checkpoint == old @due and old @due - old @last_checkpoint >= @terms.interval)
  claim if @choices != old @choices { old @due - old @last_checkpoint >= @terms.interval }

  // While the allowance lasts, each checkpoint does choose by the backlog.
  claim if (old self).is_at_checkpoint() and old @choices < @terms.allowance {
    @pace == @terms.choose_pace(backlog)
  }

  if @is_at_checkpoint() {
    @last_checkpoint = @due
    @checkpoints += 1

    // Keeping the same pace tells an observer as much as changing it, so it spends a choice too.
    if @choices < @terms.allowance {
      @choices += 1
      @pace = @terms.choose_pace(backlog)
    }
  }

  @due += @pace
}

// The most that the schedule can have revealed, if the session ends by its next checkpoint. The
// time of every cell follows from the terms, the pace that each choice picked and the number of
// the last checkpoint, so this is how many bits it takes to write those down.
pub fn Schedule.revealed_bits(self) -> Int {
  // The bits can tell apart every session that ends by then, whatever paces it picked.
  claim result >= 0 and 1 << result > @terms.menu.size.power(@choices) * (@checkpoints + 1)

  choice_bits = (@terms.menu.size - 1).bit_width()
  ending_bits = (@checkpoints + 1).bit_width()
  proof bits_cover_picks(@terms.menu.size, choice_bits, @choices)
  proof pow2_of_sum(@choices * choice_bits, ending_bits)
  prove 1 << ending_bits > @checkpoints + 1
  @choices * choice_bits + ending_bits
}

proof fn bits_cover_picks(paces: Int, bits: Int, picks: Int) {
  require bits >= 0 and picks >= 0 and 1 <= paces <= 1 << bits
  claim 1 <= paces.power(picks) <= 1 << (picks * bits)

  if picks > 0 {
    bits_cover_picks(paces, bits, picks - 1)
    pow2_of_sum((picks - 1) * bits, bits)
  }
}

// The harm: whatever two sessions on one schedule have waiting, an observer can't tell them apart
// by their next cell, unless both have been charged for a choice and picked different paces.
pub fn backlog_shows_only_in_choices(schedule: Schedule, backlog: Size, other: Size) -> Bool {
  claim result

  var one = copy schedule, another = copy schedule
  one.advance(backlog)
  another.advance(other)
  are_charged = one.choices == schedule.choices + 1 and another.choices == one.choices
  one == another or (are_charged and one.pace != another.pace)
}

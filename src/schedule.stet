// When a session's cells are due. Times count from the start of the session.
//
// A checkpoint is the first cell that's due an interval or more after the last checkpoint. Only
// there may the pace change or the session end, so only there can timing reveal anything.
import ./terms { Pace, Terms }

// A cell that has come due, and the pace from it to the next one.
pub data Beat { due: Duration, pace: Pace, is_choice: Bool }

pub type Schedule {
  pub readonly terms: Terms,
  pub readonly pace: Pace,
  pub readonly due: Duration,  // the time of the next cell
  pub readonly last_checkpoint: Duration = 0s,
  pub readonly checkpoints: Size = 0,
  pub readonly choices: Size = 0,
  pub readonly past: ProofOnly<List<Beat>> = proof_only([]),
}
  claim @terms.menu.has(@pace)
  claim @choices <= @terms.allowance
  claim @choices == min(@checkpoints, @terms.allowance)

  // From the first cell to the next one, each is due one pace after the last.
  claim @due == due_after(@terms, @past) and @pace == pace_after(@terms, @past)
  claim every i, beat in @past { beat.due == due_after(@terms, @past[..i]) }

  // The pace changes only by a choice. All of those are counted, and they're widely spaced.
  claim every i, beat in @past {
    beat.is_choice or beat.pace == pace_after(@terms, @past[..i])
  }
  claim @past.count(beat => beat.is_choice) == @choices
  claim every i, beat in @past {
    if beat.is_choice {
      @terms.interval <= beat.due <= @last_checkpoint and every earlier in @past[..i] {
        if earlier.is_choice { beat.due - earlier.due >= @terms.interval }
      }
    }
  }

  claim 0s <= @last_checkpoint <= @due

spec fn pace_after(terms: Terms, past: [Beat]) -> Duration {
  if past.last() is some(last) { last.pace } else { terms.menu[terms.menu.size - 1] }
}

spec fn due_after(terms: Terms, past: [Beat]) -> Duration {
  if past.last() is some(last) { last.due + last.pace } else { pace_after(terms, past) }
}

// Whether this is the earlier schedule, with none or more cells since.
pub spec fn Schedule.follows(self, earlier: Schedule) -> Bool {
  @terms == earlier.terms
    and earlier.past.is_prefix_of(@past)
    and earlier.choices <= @choices <= @terms.allowance
    and (@choices > earlier.choices or @pace == earlier.pace)
}

pub fn Schedule.new(terms: Terms) -> Schedule {
  claim result.terms == terms and result.choices == 0 and result.past.is_empty()
  claim result.pace == terms.slowest() and result.due == result.pace

  Schedule { terms, pace: terms.slowest(), due: terms.slowest() }
}

pub fn Schedule.is_at_checkpoint(self) -> Bool { @due - @last_checkpoint >= @terms.interval }

// Moves on from the cell that was due to the next one.
pub fn Schedule.advance(edit self, backlog: Size) {
  claim @terms == old @terms
  claim @due == old @due + @pace
  claim @past
    == old @past + [Beat { due: old @due, pace: @pace, is_choice: @choices > old @choices }]

  // The pace changes only by a choice that's counted, and never once the allowance is spent.
  claim @choices == old @choices + 1 or (@choices == old @choices and @pace == old @pace)
  claim if old @choices == @terms.allowance { @pace == old @pace }

  // Choices are an interval or more apart.
  claim if @choices != old @choices { @last_checkpoint == old @due }
  claim @last_checkpoint == old @last_checkpoint
    or (@last_checkpoint == old @due and old @due - old @last_checkpoint >= @terms.interval)
  claim if @choices != old @choices { old @due - old @last_checkpoint >= @terms.interval }

  // The first cell that's due an interval or more after the last checkpoint is the next one.
  spec is_checkpoint = old @due - old @last_checkpoint >= old @terms.interval
  claim if is_checkpoint { @last_checkpoint == old @due }
  claim @checkpoints == old @checkpoints + if is_checkpoint { 1 } else { 0 }

  // While the allowance lasts, each checkpoint does choose by the backlog.
  claim if is_checkpoint and old @choices < @terms.allowance {
    @pace == @terms.choose_pace(backlog)
  }

  spec earlier_choices = @choices
  if @is_at_checkpoint() {
    @last_checkpoint = @due
    @checkpoints += 1

    // Keeping the same pace tells an observer as much as changing it, so it spends a choice too.
    if @choices < @terms.allowance {
      @choices += 1
      @pace = @terms.choose_pace(backlog)
    }
  }

  @past =
    proof_only(@past + [Beat { due: @due, pace: @pace, is_choice: @choices > earlier_choices }])
  @due += @pace
}

// The most that the schedule can have revealed, if the session ends by its next checkpoint. The
// time of every cell follows from the terms, the pace that each choice picked and the number of
// the last checkpoint, so this is how many bits it takes to write those down.
pub fn Schedule.revealed_bits(self) -> Int {
  // The bits can tell apart every session that ends by then, whatever paces it picked.
  claim result >= 0 and 1 << result > @terms.menu.size.power(@choices) * (@checkpoints + 1)

  choice_bits = (@terms.menu.size - 1).bit_width()
  ending_bits = (@checkpoints + 1).bit_width()
  proof bits_cover_picks(@terms.menu.size, choice_bits, @choices)
  proof pow2_of_sum(@choices * choice_bits, ending_bits)
  prove 1 << ending_bits > @checkpoints + 1
  @choices * choice_bits + ending_bits
}

proof fn bits_cover_picks(paces: Int, bits: Int, picks: Int) {
  require bits >= 0 and picks >= 0 and 1 <= paces <= 1 << bits
  claim 1 <= paces.power(picks) <= 1 << (picks * bits)

  if picks > 0 { bits_cover_picks(paces, bits, picks - 1) }
}

// The harm: whatever two sessions on one schedule have waiting, an observer can't tell them apart
// by their next cell, unless both have been charged for a choice and picked different paces.
pub fn backlog_shows_only_in_choices(
  schedule: Schedule,
  backlog: Size,
  other: Size,
) -> ProofOnly<Bool> {
  claim result

  var one = copy schedule, another = copy schedule
  one.advance(backlog)
  another.advance(other)
  are_charged = one.choices == schedule.choices + 1 and another.choices == one.choices
  proof_only(identical(one, another) or (are_charged and one.pace != another.pace))
}

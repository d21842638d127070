// A pair's balance of bits, which outlasts its sessions.

pub type Bits = Int where 1 <= it <= 1_000_000
pub type Refill = Duration where 1ms <= it <= 24h, "must be from 1ms to 24h"

pub data Budget {
  bits: Bits,      // what a balance starts at, and never exceeds
  refill: Refill,  // how long a bit takes to come back
}

// A time in microseconds. Unlike a MonotonicTime, it has room to add any number of refills exactly.
type Micros = Int where 0 <= it <= 1 << 61

fn micros(time: MonotonicTime) -> Micros { (time - MonotonicTime.distant_past()).micros() }

// It keeps the time at which the balance will be full, so bits come back without anything being
// done, and asking about a later time changes nothing.
pub type Account {
  pub readonly budget: Budget,
  full_at: Micros = 0,
  pub readonly paid: Size = 0,
  pub readonly paid_at: ProofOnly<List<Micros>> = proof_only([]),  // the time of each bit
}
  claim @paid == @paid_at.size

  // The harm: from any bit to a later one, no more are paid than the budget, and one for each whole
  // refill between the two.
  claim every last in 0..@paid {
    every first in 0..=last {
      (last - first + 1 - @budget.bits) * @budget.refill.micros()
        <= @paid_at[last] - @paid_at[first]
    }
  }

  // That's because each bit takes a whole refill to come back, and they come one at a time.
  claim every i, time in @paid_at { time + (@paid - i) * @budget.refill.micros() <= @full_at }

// Whether this is the earlier account, with none or more bits paid since.
pub spec fn Account.follows(self, earlier: Account) -> Bool {
  @budget == earlier.budget and earlier.paid_at.is_prefix_of(@paid_at)
}

// Whether every bit that has been paid since was paid at this time.
pub spec fn Account.has_paid_only_at(self, time: MonotonicTime, before: Account) -> Bool {
  @follows(before) and every i in before.paid..@paid { @paid_at[i] == micros(time) }
}

pub fn Account.new(budget: Budget) -> Account {
  claim result.budget == budget and result.paid == 0
  claim every time: MonotonicTime { result.balance(time) == budget.bits }

  Account { budget }
}

// The balance at a time that's no earlier than the last payment.
pub fn Account.balance(self, time: MonotonicTime) -> Int {
  claim result <= @budget.bits

  @budget.bits - max(@full_at - micros(time), 0).ceil_div(@budget.refill.micros())
}

// Until the balance is full, each refill brings back just one bit.
pub proof fn bits_come_back(account: Account, time: MonotonicTime, later: MonotonicTime) {
  claim if later >= time { account.balance(later) >= account.balance(time) }
  claim if later - time == account.budget.refill {
    account.balance(later) == min(account.balance(time) + 1, account.budget.bits)
  }
}

pub fn Account.pay(edit self, bits: Size, time: MonotonicTime) {
  proved require bits <= @balance(time)
  claim @balance(time) == (old self).balance(time) - bits by {
    whole_refills(max(old @full_at - micros(time), 0), bits, @budget.refill.micros())
  }

  claim @paid == old @paid + bits and @has_paid_only_at(time, old self)

  // Refills are counted from a drop from full, and no other payment moves them.
  claim every later: MonotonicTime {
    if later >= time and (old self).balance(time) == @budget.bits {
      @balance(later) == min(@budget.bits - bits + (later - time) / @budget.refill, @budget.bits)
    }
  } by {
    whole_refills(micros(time) - micros(later), bits, @budget.refill.micros())
  }

  claim every later: MonotonicTime {
    if later >= time and (old self).balance(later) < @budget.bits {
      @balance(later) == (old self).balance(later) - bits
    }
  } by {
    prove if (old self).balance(later) < @budget.bits { old @full_at > micros(later) }
    whole_refills(old @full_at - micros(later), bits, @budget.refill.micros())
  }

  @full_at = max(@full_at, micros(time)) + bits * @budget.refill.micros()
  @paid += bits
  @paid_at = proof_only(@paid_at + List.filled(bits, micros(time)))
}

proof fn whole_refills(wait: Int, bits: Int, refill: Int) {
  require refill > 0
  claim (wait + bits * refill).ceil_div(refill) == wait.ceil_div(refill) + bits
  claim if wait <= 0 { wait.ceil_div(refill) == -(-wait / refill) }
  claim max(wait + bits * refill, 0).ceil_div(refill) == max(wait.ceil_div(refill) + bits, 0)
}

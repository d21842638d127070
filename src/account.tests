import ./model { Purse }

test "a bit comes back every refill, counted from when the balance last dropped from full" {
  start = Clock.monotonic()
  var account = Account(Budget { bits: 4, refill: 1s })
  account.pay(1, start + 300ms)
  account.pay(3, start + 900ms)
  times = [900ms, 1300ms - 1us, 1300ms, 2300ms, 4300ms - 1us, 4300ms, 24h]
  expect times.map(time => account.balance(start + time)) == [0, 0, 1, 2, 3, 4, 4]

  // The time that it spent full counts for nothing.
  account.pay(1, start + 5s)
  expect account.balance(start + 6s - 1us) == 3 and account.balance(start + 6s) == 4
  expect account.paid == 5
}

test "the largest budget comes back at the slowest refill" {
  start = Clock.monotonic()
  var account = Account(Budget { bits: 1_000_000, refill: 24h })
  account.pay(1_000_000, start)
  for days in [0, 1, 999_999, 1_000_000] { expect account.balance(start + 24h * days) == days }
}

data Payment { pause: u8, bits: u8 }

test "the balance agrees with a plain model" (size: u8, payments: List<Payment>) {
  budget = Budget { bits: 1 + size % 8, refill: 4ms }
  var account = Account(budget), purse = Purse(budget), now = Clock.monotonic()
  for payment in payments {
    now += 1ms * (payment.pause % 16)
    purse.refill_until(now)
    expect account.balance(now) == purse.left
    bits = payment.bits % (purse.left + 1)
    account.pay(bits, now)
    for _ in 0..bits { purse.pay_bit(now) }
    expect account.balance(now) == purse.left and account.paid == purse.paid
  }
}

// Counts a search's work. Steps depend only on the input, and not on the machine or the clock.

pub type Budget { pub readonly limit: Size, pub readonly used: Int = 0 }

pub fn Budget.new(limit: Size) -> Budget { Budget { limit } }

// Says that this budget can be what's left of an earlier one.
pub spec fn Budget.follows(self, earlier: Budget) -> Bool {
  @limit == earlier.limit and @used >= earlier.used
}

pub fn Budget.is_spent(self) -> Bool { @used >= @limit }

pub fn Budget.steps_left(self) -> Int { @limit - @used }

pub fn Budget.charge(edit self, steps: Size) { @used += steps }

// Charges for exact arithmetic on this many numbers, each of this many 64-bit words. The weights
// were measured, so that a step takes about as long whatever it's spent on.
pub fn Budget.charge_exact(edit self, numbers: Size, words: Size) {
  @used += numbers * (10 + words * words / 8)
}

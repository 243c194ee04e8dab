// How many tries of each step's call have failed. A table holds a great many of these, and in each
// nearly every count is 0, so only the others are stored.

// The items are in order of their steps, so that the same counts always make equal values.
pub type Counts { items: List<Count> = [] }

data Count { step: Size, failures: Int }

pub fn Counts.new() -> Counts { Counts {} }

pub fn Counts.get(self, step: Int) -> Int {
  @items.first_where(item => item.step == step)?.failures else 0
}

pub fn Counts.set(edit self, step: Size, failures: Int) {
  @items.retain(item => item.step != step)
  if failures == 0 { return }
  at = @items.find_where(item => item.step > step) else @items.size
  @items.insert(at, Count { step, failures })
}

// Sets the other counts to 0.
pub fn Counts.retain(edit self, is_kept: fn(Size, Int) -> Bool) {
  @items.retain(item => is_kept(item.step, item.failures))
}

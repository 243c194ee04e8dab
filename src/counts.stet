// How many tries of each step's call have failed. A table holds a great many of these, and in each
// nearly every count is 0, so only the others are stored.

// The items are in order of their steps, so that the same counts always make equal values.
pub type Counts { items: List<Count> = [] }
  claim every later in 0..@items.size {
    every earlier in 0..later { @items[earlier].step < @items[later].step }
  }

data Count { step: Size, failures: Size }

pub spec fn Counts.is_within(self, steps: Int) -> Bool {
  every item in @items { item.step < steps }
}

pub fn Counts.new() -> Counts {
  claim every step: Int { result.get(step) == 0 }

  Counts {}
}

pub fn Counts.get(self, step: Int) -> Size {
  @items.first_where(item => item.step == step)?.failures else 0
}

// The steps whose counts aren't 0, in order.
pub fn Counts.steps(self) -> List<Size> {
  claim every step: Size {
    if @get(step) > 0 { result.has(step) }
  }

  claim every size: Int {
    if @is_within(size) {
      every step in result { step < size }
    }
  }

  claim result.all_distinct(step => step)

  @items.map(item => item.step)
}

pub fn Counts.set(edit self, step: Size, failures: Size) {
  claim every other: Int {
    @get(other) == if other == step { failures } else { (old self).get(other) }
  }

  @items.retain(item => item.step != step)
  if failures == 0 { return }
  at = @items.find_where(item => item.step > step) else @items.size
  @items.insert(at, Count { step, failures })
}

// Sets the other counts to 0.
pub fn Counts.retain(edit self, is_kept: fn(Size, Size) -> Bool) {
  claim every step: Size {
    @get(step)
      == if (old self).get(step) > 0 and is_kept(step, (old self).get(step)) {
        (old self).get(step)
      } else {
        0
      }
  }

  @items.retain(item => is_kept(item.step, item.failures))
}

// Two cursors, each on a sample. The keys move the active one.

pub type Cursor = a | b

pub data Cursors { a: Size, b: Size, active: Cursor = :b }

pub fn Cursors.sample(self, cursor: Cursor) -> Size {
  if cursor is :a { @a } else { @b }
}

pub fn Cursors.active_sample(self) -> Size { @sample(@active) }

pub fn Cursors.left_and_right(self) -> (Size, Size) { (min(@a, @b), max(@a, @b)) }

pub fn Cursors.samples_apart(self) -> Size { (@b - @a).abs() }

pub fn Cursors.switch(edit self) {
  @active = if @active is :a { :b } else { :a }
}

pub fn Cursors.move_to(edit self, sample: Size) {
  if @active is :a { @a = sample } else { @b = sample }
}

// Returns the next of these rising samples in a direction. After the last, it starts again.
pub fn next_stop(stops: [Size], from: Size, is_forward: Bool) -> Size? {
  if is_forward {
    stops.first_where(stop => stop > from) else stops.first()
  } else {
    stops.last_where(stop => stop < from) else stops.last()
  }
}

test "stops are visited in order, and go round" {
  expect [0, 10, 15, 30].map(from => next_stop([10, 20, 30], from, true)) == [10, 20, 20, 10]
  expect [10, 25, 30, 99].map(from => next_stop([10, 20, 30], from, false)) == [30, 20, 20, 30]
  expect next_stop([], 5, each(true, false)) is none
}

// The arithmetic of position labels. Sorting stops by their labels gives the walking order.
must only panic explicitly

// Labels run from 0 up to this, so there are more of them than a route can have stops.
pub const limit = 1 << levels
const levels = 60

// The distance between stops that are added at an end of the route. Halving what's left, as between
// two stops, would crowd a route that is simply typed in from start to end.
const stride = 1 << 32

// A stop is crowded if fewer labels than this are free on one side of it.
pub const elbow_room = 256

// The labels from `low` up to, but not including, `high`.
pub data Span { low: Int, high: Int } where 0 <= low <= high <= limit

pub fn Span.size(self) -> Int { @high - @low }

// Returns the part of a free span that `count` new stops should be spread over.
pub fn Span.part_for(self, count: Size) -> Span {
  claim @low <= result.low and result.high <= @high
  claim if count <= @size() { count <= result.size() }

  if @size() / stride <= count { return self }

  size = count * stride
  low = match (@low == 0, @high == limit) {
    (true, true) => (limit - size) / 2
    (true, false) => @high - size
    (false, true) => @low
    (false, false) => return self
  }

  Span { low, high: low + size }
}

// A larger window has to be sparser. So relabeling one leaves every window inside it with room to
// spare, and long relabelings are rare enough that an insertion costs O(log n) labels on average.
fn is_roomy(window: Span, count: Int) -> Bool {
  count == 0 or window.size() / count / count >= 16 * elbow_room
}

// Returns the smallest aligned window around `label` in which its stops would have plenty of room.
pub fn roomy_window(label: Int, count_in: pure fn(Span) -> Int) -> Span {
  require 0 <= label < limit
  claim result.low <= label < result.high
  claim result.size() == limit or count_in(result) <= result.size()

  for level in 0..levels {
    size = 1 << level
    low = label - label % size
    window = Span { low, high: low + size }
    if is_roomy(window, count_in(window)) { return window }
  }

  Span { low: 0, high: limit }
}

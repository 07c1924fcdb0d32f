// A walking order as a plain list of names. Claims are stated in these terms, and none of it runs.

pub spec fn has_no_repeats(order: [Text]) -> Bool {
  every j in 0..order.size {
    every i in 0..j { order[i] != order[j] }
  }
}

// Where a stop is, or -1.
pub spec fn position(order: [Text], stop: Text) -> Int {
  opaque

  claim -1 <= result < order.size
  claim if result >= 0 {
    order[result] == stop
  } else {
    every other in order { other != stop }
  }

  order.find(stop) else -1
}

// The position just after a stop, or just after the start.
pub spec fn slot_after(order: [Text], stop: Text?) -> Int {
  claim 0 <= result <= order.size

  if stop is some(named) { position(order, named) + 1 } else { 0 }
}

pub spec fn spliced(order: [Text], at: Int, stops: [Text]) -> [Text] {
  if 0 <= at <= order.size { order[..at] + stops + order[at..] } else { order }
}

pub spec fn cut(order: [Text], from: Int, to: Int) -> [Text] {
  if 0 <= from <= to <= order.size { order[..from] + order[to..] } else { order }
}

pub spec fn are_new(stops: [Text], order: [Text]) -> Bool {
  has_no_repeats(stops) and every stop in stops { position(order, stop) < 0 }
}

pub proof fn splicing(order: [Text], at: Int, stops: [Text]) {
  require 0 <= at <= order.size and has_no_repeats(order) and are_new(stops, order)
  claim has_no_repeats(spliced(order, at, stops))
  claim every stop: Text {
    (position(spliced(order, at, stops), stop) >= 0)
      == (position(order, stop) >= 0 or position(stops, stop) >= 0)
  }
}

pub proof fn cutting(order: [Text], from: Int, to: Int) {
  require 0 <= from <= to <= order.size and has_no_repeats(order)
  claim has_no_repeats(cut(order, from, to))
  claim are_new(order[from..to], cut(order, from, to))
  claim every stop: Text {
    (position(cut(order, from, to), stop) >= 0)
      == (0 <= position(order, stop) < from or to <= position(order, stop))
  }
}

pub proof fn splice_in_window(order: [Text], from: Int, to: Int, at: Int, stops: [Text]) {
  require 0 <= from <= from + at <= to <= order.size
  require has_no_repeats(order) and are_new(stops, order)

  spec filled = spliced(order[from..to], at, stops)
  claim are_new(filled, cut(order, from, to))
  claim spliced(cut(order, from, to), from, filled) == spliced(order, from + at, stops)
}

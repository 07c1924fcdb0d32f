// One state of the route: its stops, each with a position label. Other modules say where things go
// by naming stops, so nothing outside this one can come to depend on a label.
must only panic explicitly

import sorted
import ./labels { Span }
import ./order { are_new, cut, has_no_repeats, position, slot_after, spliced }

part proofs/route

// A stop is known by its name. As a neighbor, none stands for the start or the end of the route.
pub type Stop = Text

pub type Route { label_of: Map<Stop, Int>, stop_at: sorted.SortedMap<Int, Stop> }
  // Every live stop appears in the walk, and only once.
  claim every stop: Stop {
    @label_of.has(stop) == (position(order_of(@stop_at.entries()), stop) >= 0)
  }
  claim has_no_repeats(order_of(@stop_at.entries()))

  claim @stop_at.is_valid()
  claim every row in @stop_at.entries() {
    0 <= row.key < labels.limit and @label_of.get(row.value) == row.key
  }

type Row = sorted.Entry<Int, Stop>

spec fn order_of(rows: [Row]) -> [Stop] { rows.map(row => row.value) }

// The stops in walking order.
pub spec fn Route.order(self) -> [Stop] { order_of(@stop_at.entries()) }

// True of a stop that's on the route, and of the route's start and end.
pub spec fn Route.reaches(self, stop: Stop?) -> Bool {
  if stop is some(named) { position(@order(), named) >= 0 } else { true }
}

// How many stops have a lower label than this.
spec fn Route.rank(self, label: Int) -> Int { sorted.count_below(@stop_at.entries(), label) }

pub fn Route.new() -> Route {
  claim result.order().size == 0

  Route { label_of: Map(), stop_at: sorted.SortedMap.new() }
}

pub fn Route.has(self, stop: Stop) -> Bool {
  claim result == (position(@order(), stop) >= 0)

  @label_of.has(stop)
}

// Returns every stop, in walking order.
pub fn Route.stops(self) -> List<Stop> {
  claim result == @order()

  proof @ranks(0)
  @stops_in(Span { low: 0, high: labels.limit })
}

pub fn Route.label(self, stop: Stop) -> Int {
  proved require @reaches(stop)
  claim 0 <= result < labels.limit and position(@order(), stop) >= 0
  claim @rank(result) == position(@order(), stop) and @rank(result + 1) == @rank(result) + 1

  label = @label_of.get(stop) else never
  proof @rank_of_row(position(@order(), stop))
  label
}

// Returns the stop that follows a stop, or that follows the start.
pub fn Route.next(self, stop: Stop?) -> Stop? {
  proved require @reaches(stop)
  claim result == @order().get(slot_after(@order(), stop))

  entry = try @stop_at.iter().at_least(@first_label_after(stop)).first()
  entry.value
}

// Returns the stop that comes before a stop, or before the end.
pub fn Route.previous(self, stop: Stop?) -> Stop? {
  proved require @reaches(stop)
  spec at = if stop is some(named) { position(@order(), named) } else { @order().size }
  claim result == @order().get(at - 1)

  label = if stop is some(named) { @label(named) } else { labels.limit }
  proof @ranks(label)
  entry = try @stop_at.iter().less_than(label).descending().first()
  entry.value
}

// Returns the stops from `first` through `last`, or none if `last` is walked before `first`.
pub fn Route.stretch(self, first: Stop, last: Stop) -> List<Stop>? {
  proved require @reaches(first) and @reaches(last)
  spec from = position(@order(), first)
  spec to = position(@order(), last)
  claim (result is none) == (to < from)
  claim if result is some(stops) { 0 <= from and stops == @order()[from..to + 1] }

  if @label(last) < @label(first) {
    proof @ranks_ascend(@label(last) + 1, @label(first))
    return none
  }

  proof @ranks_ascend(@label(first), @label(last))
  @stops_in(Span { low: @label(first), high: @label(last) + 1 })
}

// Puts new stops just after a stop, or at the start. It never runs out of labels: if too few are
// free there, it relabels the surroundings at once.
pub fn Route.put(edit self, stops: [Stop], after: Stop?) {
  proved require are_new(stops, @order()) and @reaches(after)
  claim @order() == spliced((old self).order(), slot_after((old self).order(), after), stops)

  free = @free_after(after)
  if stops.size <= free.size() {
    part = free.part_for(stops.size)
    proof @ranks_ascend(free.low, part.low)
    proof @ranks_ascend(part.low, part.high)
    proof @ranks_ascend(part.high, free.high)
    return @lay(stops, part)
  }

  window = labels.roomy_window(max(free.low - 1, 0), span => @count_in(span) + stops.size)
  proof @ranks_ascend(free.low, window.high)
  @respread(window, @count_in(Span { low: window.low, high: free.low }), stops)
}

// Removes the stops from `first` through `last`.
pub fn Route.take_out(edit self, first: Stop, last: Stop) {
  proved require 0 <= position(@order(), first) <= position(@order(), last)
  claim @order() == cut(
    (old self).order(),
    position((old self).order(), first),
    position((old self).order(), last) + 1,
  )

  _ = @lift(Span { low: @label(first), high: @label(last) + 1 })
}

pub fn Route.is_crowded(self, stop: Stop) -> Bool {
  @has(stop)
    and min(@free_after(@previous(stop)).size(), @free_after(stop).size()) < labels.elbow_room
}

// Spreads out the labels of the stretch around a stop, and returns that stretch.
pub fn Route.relabel_around(edit self, stop: Stop) -> List<Stop> {
  proved require @reaches(stop)
  claim @order() == (old self).order()

  window = labels.roomy_window(@label(stop), span => @count_in(span))
  @respread(window, 0, [])
  @stops_in(window)
}

// Spreads all the stops evenly over all the labels.
pub fn Route.relabel_all(edit self) {
  claim @order() == (old self).order()

  @respread(Span { low: 0, high: labels.limit }, 0, [])
}

fn Route.first_label_after(self, stop: Stop?) -> Int {
  proved require @reaches(stop)
  claim 0 <= result <= labels.limit and @rank(result) == slot_after(@order(), stop)

  if stop is some(named) { @label(named) + 1 } else { 0 }
}

// Returns the unused labels between a stop, or the start, and whatever follows it.
fn Route.free_after(self, stop: Stop?) -> Span {
  proved require @reaches(stop)
  claim @rank(result.low) == slot_after(@order(), stop) and @rank(result.high) == @rank(result.low)

  low = @first_label_after(stop)
  proof @ranks(labels.limit)
  proof @rank_of_row(@rank(low))
  Span { low, high: @stop_at.iter().at_least(low).first()?.key else labels.limit }
}

fn Route.count_in(self, span: Span) -> Int {
  claim 0 <= result <= @stop_at.size and result == @rank(span.high) - @rank(span.low)

  proof @rows_in(span)
  @stop_at.iter().at_least(span.low).less_than(span.high).count()
}

fn Route.stops_in(self, span: Span) -> List<Stop> {
  claim @rank(span.low) <= @rank(span.high)
    and result == @order()[@rank(span.low)..@rank(span.high)]

  proof @rows_in(span)
  @stop_at.iter().at_least(span.low).less_than(span.high).map((_, stop) => copy stop)
}

// Spreads a window's stops evenly over it, with new stops put in after the first `at` of them.
fn Route.respread(edit self, window: Span, at: Int, stops: [Stop]) {
  proved require are_new(stops, @order())
  proved require 0 <= at <= @rank(window.high) - @rank(window.low) <= window.size() - stops.size
  claim @order() == spliced((old self).order(), (old self).rank(window.low) + at, stops)

  // Lifting the window and laying it with the new stops in it is the same as just putting them in.
  proof order.splice_in_window(@order(), @rank(window.low), @rank(window.high), at, stops)
  around = @lift(window)
  @lay(around[..at] + stops + around[at..], window)
}

// Removes the stops whose labels are in a span, and returns them.
fn Route.lift(edit self, span: Span) -> List<Stop> {
  spec was = (old self).order()
  spec from = (old self).rank(span.low)
  spec to = (old self).rank(span.high)
  claim from <= to and result == was[from..to] and @order() == cut(was, from, to)
  claim @rank(span.low) == from and @rank(span.high) == from

  stops = @stops_in(span)
  for done, stop in stops {
    invariant @order() == cut(was, from, from + done)
    invariant @rank(span.low) == from and @rank(span.high) == to - done

    @remove(stop)
  }

  stops
}

// Spreads new stops evenly over a span of unused labels.
fn Route.lay(edit self, stops: [Stop], span: Span) {
  proved require are_new(stops, @order())
  proved require stops.size <= span.size() and @rank(span.low) == @rank(span.high)
  spec was = (old self).order()
  spec at = (old self).rank(span.low)
  claim @order() == spliced(was, at, stops)

  if stops.is_empty() { return }

  step = span.size() / stops.size
  for index, stop in stops {
    invariant @order() == spliced(was, at, stops[..index])
    invariant @rank(span.low + index * step) == at + index and @rank(span.high) == at + index

    label = span.low + index * step + step / 2
    proof @ranks_ascend(span.low + index * step, label)
    proof @ranks_ascend(label, label + 1)
    proof @ranks_ascend(label + 1, span.low + (index + 1) * step)
    proof @ranks_ascend(span.low + (index + 1) * step, span.high)
    @add(stop, label)
  }
}

fn Route.add(edit self, stop: Stop, label: Int) {
  proved require position(@order(), stop) < 0
  proved require 0 <= label < labels.limit and @rank(label) == @rank(label + 1)
  claim @order() == spliced((old self).order(), (old self).rank(label), [stop])
  claim every other: Int {
    @rank(other) == (old self).rank(other) + if label < other { 1 } else { 0 }
  }

  spec was = @stop_at.entries()
  proof @stop_at.is_ascending_when_valid()
  @label_of[stop] = label
  _ = @stop_at.put(label, stop)
  proof @stop_at.is_ascending_when_valid()
  proof row_added(was, @stop_at.entries(), Row { key: label, value: stop })
  proof order.splicing(order_of(was), sorted.count_below(was, label), [stop])
}

fn Route.remove(edit self, stop: Stop) {
  proved require @reaches(stop)
  spec at = position((old self).order(), stop)
  claim at >= 0 and @order() == cut((old self).order(), at, at + 1)
  claim every other: Int {
    @rank(other) == (old self).rank(other) - if at < (old self).rank(other) { 1 } else { 0 }
  }

  spec was = @stop_at.entries()
  label = @label(stop)
  prove was[at].key == label
  _ = @stop_at.remove(label)
  @label_of.swap_remove(stop)
  proof row_removed(was, @stop_at.entries(), at)
  proof order.cutting(order_of(was), at, at + 1)
}

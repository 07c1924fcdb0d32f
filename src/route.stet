// One state of the route: its stops, each with a position label. Other modules say where things go
// by naming stops, so nothing outside this one can come to depend on a label.
import sorted
import ./labels { Span }

// A stop is known by its name. As a neighbor, none stands for the start or the end of the route.
pub type Stop = Text

pub type Route { label_of: Map<Stop, Int>, stop_at: sorted.SortedMap<Int, Stop> }

pub fn Route.new() -> Route { Route { label_of: Map(), stop_at: sorted.SortedMap.new() } }

pub fn Route.has(self, stop: Stop) -> Bool { @label_of.has(stop) }

// Returns every stop, in walking order.
pub fn Route.stops(self) -> List<Stop> { @stops_in(Span { low: 0, high: labels.limit }) }

pub fn Route.label(self, stop: Stop) -> Int {
  @label_of.get(stop) else panic("the stop is on the route")
}

// Returns the stop that follows a stop, or that follows the start.
pub fn Route.next(self, stop: Stop?) -> Stop? {
  entry = try @stop_at.iter().at_least(@first_label_after(stop)).first()
  entry.value
}

// Returns the stop that comes before a stop, or before the end.
pub fn Route.previous(self, stop: Stop?) -> Stop? {
  label = if stop is some(named) { @label(named) } else { labels.limit }
  entry = try @stop_at.iter().less_than(label).descending().first()
  entry.value
}

// Returns the stops from `first` through `last`, or none if `last` is walked before `first`.
pub fn Route.stretch(self, first: Stop, last: Stop) -> List<Stop>? {
  if @label(last) < @label(first) { return none }
  @stops_in(Span { low: @label(first), high: @label(last) + 1 })
}

// Puts new stops just after a stop, or at the start. It never runs out of labels: if too few are
// free there, it relabels the surroundings at once.
pub fn Route.put(edit self, stops: [Stop], after: Stop?) {
  free = @free_after(after)
  if stops.size <= free.size() { return @lay(stops, free.part_for(stops.size)) }

  window = labels.roomy_window(max(free.low - 1, 0), span => @count_in(span) + stops.size)
  at = @count_in(Span { low: window.low, high: free.low })
  around = @lift(window)
  @lay(around[..at] + stops + around[at..], window)
}

// Removes the stops from `first` through `last`.
pub fn Route.take_out(edit self, first: Stop, last: Stop) {
  _ = @lift(Span { low: @label(first), high: @label(last) + 1 })
}

pub fn Route.is_crowded(self, stop: Stop) -> Bool {
  @has(stop)
    and min(@free_after(@previous(stop)).size(), @free_after(stop).size()) < labels.elbow_room
}

// Spreads out the labels of the stretch around a stop, and returns that stretch.
pub fn Route.relabel_around(edit self, stop: Stop) -> List<Stop> {
  window = labels.roomy_window(@label(stop), span => @count_in(span))
  stretch = @lift(window)
  @lay(stretch, window)
  stretch
}

// Spreads all the stops evenly over all the labels.
pub fn Route.relabel_all(edit self) {
  everything = Span { low: 0, high: labels.limit }
  stops = @lift(everything)
  @lay(stops, everything)
}

fn Route.first_label_after(self, stop: Stop?) -> Int {
  if stop is some(named) { @label(named) + 1 } else { 0 }
}

// Returns the unused labels between a stop, or the start, and whatever follows it.
fn Route.free_after(self, stop: Stop?) -> Span {
  low = @first_label_after(stop)
  Span { low, high: @stop_at.iter().at_least(low).first()?.key else labels.limit }
}

fn Route.count_in(self, span: Span) -> Int {
  @stop_at.iter().at_least(span.low).less_than(span.high).count()
}

fn Route.stops_in(self, span: Span) -> List<Stop> {
  @stop_at.iter().at_least(span.low).less_than(span.high).map((_, stop) => copy stop)
}

// Removes the stops whose labels are in a span, and returns them.
fn Route.lift(edit self, span: Span) -> List<Stop> {
  stops = @stops_in(span)
  for stop in stops { @remove(stop) }
  stops
}

// Spreads new stops evenly over a span of unused labels.
fn Route.lay(edit self, stops: [Stop], span: Span) {
  if stops.is_empty() { return }

  step = span.size() / stops.size
  for index, stop in stops { @add(stop, span.low + index * step + step / 2) }
}

fn Route.add(edit self, stop: Stop, label: Int) {
  @label_of[stop] = label
  _ = @stop_at.put(label, stop)
}

fn Route.remove(edit self, stop: Stop) {
  label = @label(stop)
  _ = @stop_at.remove(label)
  @label_of.swap_remove(stop)
}

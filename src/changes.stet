// A method may write to the original, as when it sets a field aside and puts it back afterward.
// What it then reads there needn't be what the original had.
part of heap

// A number that's computed, as by `d.Version++`, would be fresh in the copy too.
fn Heap.note_change(edit self, pointer: Source, written: Value, here: Position) {
  if written.all_sources().all(source => source is :computed | :count(_)) { return }
  match pointer {
    :original(route) => _ = @changed.get_or_insert(route + [:target], here)
    :into_original(route) => _ = @changed.get_or_insert(route, here)
    else => {}
  }
}

// Whether anything has been written on the way to a place in the original, at it or beyond it.
pub fn Heap.has_changed(self, route: [Step]) -> Bool {
  @changed.any((written, _) => routes.may_overlap(written, route))
}

fn Heap.original_at(self, route: Route) -> Value {
  claim result.sources.has(:original(route))

  doubts = @changed.filter_map((written, position) => doubt_in(route, written, position))
  if doubts.is_empty() { return Value.of(:original(route)) }
  Value.of(:original(route)).either(any_of(doubts))
}

// What a write may have put in the value at a route. One that's behind a pointer shows when that's
// read.
fn doubt_in(route: [Step], written: [Step], position: Position) -> Value? {
  if not routes.may_overlap(written, route) { return none }
  inside = written[min(route.size, written.size)..]
  if inside.has(:target) { return none }

  var value = Value.of(:unknown(Doubt { position, reason: "a write to the original" }))
  end = inside.find_where(step => step is not :field(_)) else inside.size
  for step in reverse inside[..end] {
    if step is :field(name) {
      value = Value { parts: Map.of_pairs([(:field(name), value)]) }
    }
  }

  value
}

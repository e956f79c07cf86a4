// A method may write to the original, as when it sets a field aside and puts it back afterward.
// What it then reads there needn't be what the original had.
part of heap

// A number that's computed, as by `d.Version++`, would be fresh in the copy too.
fn Heap.note_change(edit self, pointer: Source, written: Value, here: Position) {
  place = match pointer {
    :original(route) => route + [:target]
    :into_original(route) => route
    else => return
  }

  for source in written.all_sources() {
    if source is :computed | :answer(_, _) | :count(_) | :index | :extra(_)
        or tallies.is_tally(source) {
      continue
    }

    @changed.add((copy place, if source.is_constant() { :constant } else { changed_at(here) }))
  }
}

fn changed_at(position: Position) -> Source {
  :unknown(Doubt { position, reason: "a write to the original" })
}

// Whether anything has been written on the way to a place in the original, at it or beyond it.
pub fn Heap.has_changed(self, route: [Step]) -> Bool {
  @changed.any(((written, _)) => routes.may_overlap(written, route))
}

fn Heap.original_at(self, route: Route) -> Value {
  claim result.sources.has(:original(route))

  changes = @changed.filter_map(((written, source)) => change_in(route, written, source))
  if changes.is_empty() { return Value.of(:original(route)) }
  Value.of(:original(route)).either(any_of(changes))
}

// What a write may have put in the value at a route. One that's behind a pointer shows when that's
// read.
fn change_in(route: [Step], written: [Step], source: Source) -> Value? {
  if not routes.may_overlap(written, route) { return none }
  inside = written[min(route.size, written.size)..]
  if inside.has(:target) { return none }

  // A doubt about an item applies to its whole container.
  var value = Value.of(source)
  end = inside.find_where(step => source is :unknown(_) and step is not :field(_)) else inside.size
  for step in reverse inside[..end] {
    part: Part = if step is :field(name) { :field(name) } else { :items }
    value = Value { parts: Map.of_pairs([(part, value)]) }
  }

  value
}

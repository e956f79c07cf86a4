// A computed item or key stands for the original's only if one is stored for each of them. So it
// never makes up for what a container lacks. It only gives that an excuse, in a loop over one of
// the original's containers, and the excuse holds if the two turn out to be at the same place.
part of follow

// The items of the original's that the loops are at.
fn items_at(loops: [OpenLoop]) -> List<Route> {
  loops.filter_map(each => {
    :of_original(route) = each.extent else return none
    route + [:item(:current(each.id))]
  })
}

// How much of an item or a key is traced to the original.
type Tracing =
  | traced
  | partly_computed
  | untraced  // On some path, nothing in it tells which of the original's it's for.

// What an item only links to, which is older than the innermost loop, isn't its own.
fn State.own_levels(self, item: Value, loops: [OpenLoop]) -> List<read Value> {
  older = loops.last()?.older else 0
  targets = item.sources.filter_map(heap.object_of)
  @heap.levels_through(item, id => {
    targets.has(id) or @heap.objects.position(id) is some(at) and at >= older
  })
}

fn is_computed(value: Value) -> Bool { value.sources.any(source => source.is_computed()) }

fn State.has_computed(self, item: Value, loops: [OpenLoop]) -> Bool {
  @own_levels(item, loops).any(level => is_computed(level))
}

fn State.tracing(self, item: Value, loops: [OpenLoop]) -> Tracing {
  if is_computed(item) { return :untraced }
  own = @own_levels(item, loops)
  has_origin = own.any(level => level.sources.any(source => source.origin() is not none))
  if not has_origin and not own.all(level => level.is_empty()) { return :untraced }
  if own.any(level => is_computed(level)) { :partly_computed } else { :traced }
}

// An item or a key, with notes of those that it's stored for, unless its sources all say so.
fn Tracing.noted(self, take value: Value, originals: [Route]) -> Value {
  if self != :traced { value.add_notes(originals.map(route => :stored_for(route))) }
  value
}

// The item as all that a list has. If it's untraced, that lacks any that it isn't stored for.
fn Tracing.tallied(self, take item: Value, current: [Route]) -> Value {
  if self == :untraced { item.with_sources([:absent(facts.filled(current))]) } else { item }
}

// Whether an item points to the same computed value in each iteration, which can only be one's.
fn Follower.is_reused(self, item: Value) -> Bool {
  innermost = @loops.last() else return false
  [:address(address) | :list(address, _)] = item.sources.keys() else return false
  @state.heap.objects.position(address.object) is some(at)
    and at < innermost.older
    and not address.object.is_many()
    and not routes.has_index(address.route, :current(innermost.id))
    and innermost.extent is :of_original(_)
    and @state.has_computed(item, @loops)
}

// The innermost loop's iteration has ended, and may have set an item of some lists by its index.
fn State.note_set_items(edit self, loops: [OpenLoop]) {
  part = Part.current(loops[loops.size - 1].id)
  current = items_at(loops)
  for id in @heap.objects.keys() {
    list = @heap.objects[id]
    item = list.content.parts.get(part) else continue
    if list.extent is none or is_unset(item) { continue }
    tracing = @tracing(item, loops)

    // A list that had its items already loses none if the loop stops.
    noted = tracing.noted(item, if is_unset(list.content.part(:items)) { current } else { [] })
    @heap.objects[id].content.parts[part] = tracing.tallied(noted, current)
  }
}

// An item of a new list is zero all through, until it's set.
fn is_unset(value: Value) -> Bool {
  value.levels().all(level => level.is_all(source => source is :zero(_)))
}

// Adds the tallies to a key and an item that a map is about to get. A key that's the same for each
// of a loop's items is stored only once.
fn Follower.tally_entry(self, map: Value, edit key: Value, edit item: Value) {
  tracing = @state.tracing(key, @loops)
  all = items_at(@loops)
  current = if tracing == :traced { copy all } else { @items_behind(key) }
  key = tracing.noted(key, current.map(route => routes.key_of(route)))
  has_computed = @state.has_computed(item, @loops)
  if has_computed or tracing == :untraced {
    item = @state.tracing(item, @loops).noted(item, current)
  }

  if tracing != :untraced { return }
  if has_computed and not @is_in_loop() { item = item.as_extra() }
  known = @state.heap.lack_so_far(map) else return
  lack = Source.absent(facts.both(known, facts.filled(current)))
  if current.last() != all.last() and not @state.heap.is_new(item) {
    key = key.with_sources([lack])
  }

  item = item.with_sources([lack])
}

// The value of a computation. With no operands it's a counter, a test or a string's next character,
// and so may be new for each item.
fn Follower.compute(self, operands: [Value]) -> Value {
  var result = Value.of(:computed)
  result.note_inputs(
    if operands.is_empty() {
      items_at(@loops).map(route => [Step.somewhere] + route)
    } else {
      operands.flat_map(operand => operand.inputs())
    }
  )

  result
}

// What's looked up in a list or a map that isn't followed is worked out from the index.
fn looked_up(take pointer: Value, index: Value) -> Value {
  if pointer.sources.any(source => source is :foreign(_)) { pointer.note_inputs(index.inputs()) }
  pointer
}

// Those of the current items for each of which a key may be different.
fn Follower.items_behind(self, key: Value) -> List<Route> {
  // It may be the original's key on one path, and a fixed one on another.
  is_mixed = is_computed(key)
  inputs = @state.own_levels(key, @loops).flat_map(level => {
    sources = level.sources.filter(source => not is_mixed or source is not :original(_))
    sources.filter_map(source => source.input()) + level.notes.inputs()
  })

  items_at(@loops).filter(item => inputs.any(input => routes.share_last_index(item, input)))
}

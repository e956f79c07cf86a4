// A constant that's added to a container is an extra. It does no harm, but the container lacks
// whatever it lacked before. An item that a loop makes for one of the original's isn't an extra,
// even if it has constants in some of its fields.
part of follow

fn Follower.is_extra(self, item: Value) -> Bool {
  if item.sources.is_empty() { return false }
  if item.is_all(source => source.is_index()) { return true }
  leaves = @state.heap.leaves_within(item)
  has_constant = leaves.any(leaf => is_for_any_item(leaf) and not leaf.is_nothing())
    or @state.heap.has_added_blank(item)
  is_constant = leaves.all(is_for_any_item) and not @state.heap.may_vary(item)
  if not @is_in_loop() { return has_constant or is_constant }

  // What a variable still points to may be filled in once it's been added.
  may_be_filled = heap.objects_in(item).any(id => @state.heap.refers_to(id))
  has_constant and is_constant and not may_be_filled
}

// It's nothing or a constant, but not a `true` that may be a copy of the item that a loop is at.
fn is_for_any_item(source: Source) -> Bool {
  :truth(found, _) = source else return source.is_nothing_or_constant()
  not found.any(route => route.any(step => step is :item(_) | :key(_)))
}

// The items of a list that has just these.
fn Follower.listed(self, items: [Value]) -> Value {
  var list = Value.holding(Value.of(:absent([])))
  for item in items { list.add_items(@as_only_item(item)) }
  list.part(:items)
}

fn Follower.as_only_item(self, item: Value) -> Value {
  if @is_extra(item) { return item.as_extra().with_sources([:absent([])]) }
  if not @is_in_loop() {
    has_computed = @state.has_computed(item, @loops)
    return if has_computed { Tracing.untraced.tallied(item.as_extra(), []) } else { item }
  }

  (tracing, current) = (@state.tracing(item, @loops), items_at(@loops))
  stored = if @is_reused(item) { current.map(routes.some_of) } else { copy current }
  @with_blanks_added(tracing.tallied(tracing.noted(item, stored), current))
}

fn Follower.put_entry(edit self, map: Value, key: Value, item: Value) {
  is_extra_item = @is_extra(item)
  is_constant_key = @is_extra(key) or key == Value.zero()
  is_added = (is_extra_item or @state.heap.is_new(item))
    and @state.heap.is_new(key)
    and (is_constant_key
      or is_extra_item and not @is_in_loop()
      or @state.heap.is_finished(map, items_at(@loops)))

  if is_added {
    added = if @may_clear_entry(item) { item } else { item.as_extra() }
    @state.heap.add_entry(map, key.as_extra(), added, @here)
    return
  }

  var new_key = copy key, new_item = copy item
  if not is_constant_key { @tally_entry(map, edit new_key, edit new_item) }

  // The `true` of a set's key is worked out from that key.
  sources = new_item.sources.map(source => if source is :truth(_, _) { :computed } else { source })
  @state.heap.store(heap.entry_pointer(map, :key(:unsure)), new_key, @here)
  @assign(@state.heap.map_item_pointer(map, key), Value { ..new_item, sources: Set.of(sources) })
  @note_gathering(map, key)
  @note_gathering(map, item)
}

// Unlike a constant or a blank, an item with nothing in it may be meant to clear one of a map's
// own.
fn Follower.may_clear_entry(self, item: Value) -> Bool {
  item.blanks.is_empty()
    and not @state.heap.has_added_blank(item)
    and @state.heap.leaves_within(item).all(leaf => leaf.is_nothing())
    and not @state.heap.may_vary(item)
}

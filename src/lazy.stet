// A loop may make a list or a map just once, when it finds that there's none yet. Such a container
// stays one object from each iteration to the next, unless its site does make another.
part of heap

// Whether a source is a list or a map that the method made, and that isn't nil.
pub fn Heap.is_made(self, source: Source) -> Bool {
  address_of(source) is some(address)
    and address.route.is_empty()
    and @objects[address.object].is_made
}

// The place that `pointer` points to has been found to be nil.
pub fn Heap.learn_nil(edit self, pointer: Value, here: Position) {
  [:address(address)] = pointer.sources.keys() else return
  if address.object.is_many() or address.route.any(step => step is not :field(_)) { return }
  held = @content_at(address)
  ruled_out = held.sources.filter(source => @is_made(source))
  if ruled_out.is_empty() { return }
  rest = Value { ..held, sources: held.sources.difference(ruled_out) }
  @objects[address.object].content.write(address.route, rest, :surely, here)

  // What a container lacks on these paths, where it doesn't exist, mustn't count against it later.
  for id in ruled_out.filter_map(object_of) {
    if not @refers_to(id) { @objects[id].content = Value {} }
  }
}

// `value` is about to be stored through the pointer. A new container that takes the place of a nil
// has the same excuses for the items that it lacks.
pub fn Heap.pass_on_excuses(edit self, pointer: Value, value: Value) {
  [source] = value.sources.keys().filter(each => not tallies.is_tally(each)) else return
  id = object_of(source) else return
  if id.is_many() or not @is_made(source) { return }
  if @load(pointer).sources.keys() is [:zero(known)] and @is_new(value) {
    @objects[id].assume(known)
  }
}

// The containers that are kept in variables and fields of the first `older` objects, and that
// nothing else refers to. One that's been put in an item is only that item's.
fn Heap.carried_over(self, older: Size, loop_id: LoopId) -> Set<ObjectId> {
  var carried = Set.of(@objects.keys()[older..].filter(id => @objects[id].is_made))
  for at, id in @objects.keys() {
    content = @objects[id].content
    held = if at < older { objects_in_items(content, loop_id) } else { objects_in(content) }
    for other in held { carried.swap_remove(other) }
  }

  carried
}

// The item that an outer loop is at counts as a field.
fn objects_in_items(value: Value, loop_id: LoopId) -> List<ObjectId> {
  var found = List<ObjectId>()
  for part, content in value.parts {
    is_field = part is :field(_) | :current(_) and part != :current(loop_id)
    found.append(if is_field { objects_in_items(content, loop_id) } else { objects_in(content) })
  }

  found
}

// A site may be about to make a container. Any that it has made joins those of earlier iterations.
pub fn Heap.make_way(edit self, id: ObjectId, loop_id: LoopId) {
  if @objects.has(id) and @refers_to(id) { @retire(Set.of([id]), loop_id) }
}

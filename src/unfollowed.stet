// What becomes of the values that go into, and come out of, code that isn't followed.
part of follow

// The package's own code may keep or change all of any object that it's given, even by the address
// of one field. Its result is foreign: that's been set, but to anything at all.
fn Follower.call_unfollowed(edit self, doubt: Doubt, given: [Value]) -> Value {
  levels = given.flat_map(value => @state.heap.levels_within(value))
  reached = levels.flat_map(level => level.sources.keys())
  inputs = inputs_of_call(reached, levels.flat_map(level => level.notes.inputs()))
  for value in given { @state.heap.let_out(value, Leak { doubt }) }
  @state.forget_facts(Value.of_all(reached))

  // A buffer or a builder that it's given may keep the rest for a later call to return.
  for value in given {
    for id in value.sources.filter_map(heap.object_of) {
      edit content = @state.heap.objects[id].content
      if content.parts.is_empty() and content.blanks.is_empty() { content.note_inputs(inputs) }
    }
  }

  var result = Value.of(:foreign(doubt))
  result.note_inputs(inputs)
  result
}

// What a call's result is worked out from, if the call can reach these sources and their inputs.
// What's from just some of a container's items can excuse nothing, but may be new for each current
// one.
fn inputs_of_call(sources: [Source], inputs: [Route]) -> List<Route> {
  origins = sources.filter_map(source => {
    route = try (source.origin() else source.input())
    if source is :window(_, :part) { route + [:item(:unsure)] } else { route }
  })

  (origins + inputs).filter_map(route => {
    if routes.has_current(route) { return copy route }
    if routes.is_partial(route) or route.has(:somewhere) { none } else { routes.outline(route) }
  })
}

// The same, but imported code that's given a field's address can't reach the fields beside it.
fn Follower.call_imported(edit self, doubt: Doubt, operands: [Value]) -> Value {
  given = operands.flat_map(value => @state.heap.lend(value, doubt))
  var in_part = Set<Int>(), in_whole = Set<Int>()
  for source in given.flat_map(value => @state.heap.sources_within(value)) {
    :delegated(call, route) = source else continue
    if routes.is_whole(route) { in_whole.add(call.site) } else { in_part.add(call.site) }
  }

  @partly_given.add_all(in_part.difference(in_whole))
  @call_unfollowed(doubt, given)
}

// A use of a value of an opaque type, such as reading its field, reaches as much as an imported
// call does. But its result is unknown and not just foreign, since it may be a part of what it was
// given.
fn Follower.use_opaque(edit self, doubt: Doubt, given: [Value]) -> Value {
  _ = @call_imported(doubt, given)
  Value.of(:unknown(doubt))
}

// Where a value is from can still be told once its type is opaque, but not what it refers to.
fn Follower.hide(edit self, doubt: Doubt, take value: Value) -> Value {
  refers = value.sources.any(source => {
    source is :address(_) | :list(_, _) | :boxed(_, _) | :into_original(_) | :window(_, _)
  })

  if refers or not value.parts.is_empty() { @use_opaque(doubt, [value]) } else { value }
}

// What's looked up in a list or a map that isn't followed is worked out from the index.
fn looked_up(take pointer: Value, index: Value) -> Value {
  if pointer.sources.any(source => source is :foreign(_)) { pointer.note_inputs(index.inputs()) }
  pointer
}

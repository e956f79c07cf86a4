// Follows a loop's body again and again, until another iteration adds nothing to what's known.
part of follow

// Routes that are still growing after this many passes, as along a linked list, are blurred.
const exact_passes = 3

fn Follower.run_loop(edit self, each: Loop) {
  extent = @extent_of(each.kind)
  if extent == :fixed(0) { return }
  var skipped = copy @state
  if extent is :of_original(route) { skipped.facts = facts.both(skipped.facts, [:empty(route)]) }

  if extent is :fixed(_) or each.kind is :endless { skipped.is_reached = false }

  outer_jumps = replace(edit @jumps, Map())
  loop_id = @object_id(each.site).site
  outer_gathered = replace(edit @gathered, Set())
  had_found_nil = replace(edit @has_found_nil, false)
  @loops.push(OpenLoop { id: loop_id, extent, older: @state.heap.objects.size })
  is_complete = @run_passes(each, loop_id, extent)
  @gathered = outer_gathered
  if had_found_nil { @has_found_nil = true }
  @state.advance(loop_id, if is_complete { :completed } else { :abandoned })
  if each.kind is :endless { @state.is_reached = false }
  @state.join(skipped)

  for label, jumped in replace(edit @jumps, outer_jumps) {
    var left = copy jumped
    tallies.tally_set_items(@package, edit left.heap, @loops)
    left.advance(loop_id, :abandoned)
    @add_jump(label, left)
  }

  _ = @loops.pop()
}

// Leaves the state as it is after one or more iterations. Returns false if the loop's body changes
// how many there are.
fn Follower.run_passes(edit self, each: Loop, loop_id: LoopId, extent: Extent) -> Bool {
  older = @state.heap.objects.size
  var is_complete = true, exact = Set<Route>(), pass = 0
  loop {
    pass += 1
    before = copy @state
    @begin_iteration(each.kind, loop_id, extent)
    @await_items(loop_id, older)
    @run_all(each.body)
    if @state.is_reached {
      if @extent_of(each.kind) != extent and each.kind is :counted(_, _) { is_complete = false }
      tallies.tally_set_items(@package, edit @state.heap, @loops)
      @doubt_overwritten(loop_id, older)
      @state.advance(loop_id, if pass == 1 { :first_iteration_ended } else { :iteration_ended })
      @state.heap.age(older, loop_id, @has_found_nil, @here)
    }

    if pass > exact_passes {
      @state.heap.map_routes(route => if exact.has(route) { route } else { routes.blurred(route) })
    }

    // The earlier state goes first, so that its lists keep their order if nothing is added.
    if pass > 1 {
      after = replace(edit @state, before)
      @state.join(after)
    }

    if not @state.is_reached or pass > 1 and @state == before { return is_complete }
    if pass == exact_passes { exact = @state.heap.routes() }
  }
}

// How many iterations there are.
fn Follower.extent_of(edit self, kind: LoopKind) -> Extent {
  match kind {
    :endless => :unsure
    :counted(count, _) => heap.as_extent(@value(count))
    :keyed(map, _) => {
      container = @value(map)
      heap.as_extent(@state.heap.length_of(container))
    }
  }
}

fn Follower.begin_iteration(edit self, kind: LoopKind, loop_id: LoopId, extent: Extent) {
  match kind {
    :endless => {}
    :counted(_, index) => _ =
      @declare(index, Value.of(if extent.is_sure() { :position(loop_id, extent) } else { :index }))
    :keyed(_, key) if extent is :of_original(route) =>
      _ = @declare(key, Value.of(:original(route + [:key(:current(loop_id))])))
    :keyed(map, key) => {
      keys = heap.entry_pointer(@opened(map), :key(:unsure))
      _ = @declare(key, @state.heap.load(keys))
    }
  }
}

// `value` is about to be stored through the pointer.
fn Follower.note_overwriting(edit self, pointer: Value, value: Value) {
  for source in pointer.sources {
    :address(address) = source else continue
    if address.object.is_many() or routes.is_partial(address.route) { continue }
    for index in @state.indexes_kept(@state.heap.load(Value.of(source)), address.object) {
      :earlier(loop_id) = index else continue
      if routes.has_index(address.route, :current(loop_id)) { continue }
      if @state.indexes_kept(value, address.object).has(index) { continue }
      end = address.route.find_where(step => step is not :field(_)) else address.route.size
      @overwritten.add((loop_id, Address { object: address.object, route: address.route[..end] }))
    }
  }
}

// What an iteration leaves in such a place mustn't come to stand for all of the items. Only the
// first `older` objects are the same ones in each iteration.
fn Follower.doubt_overwritten(edit self, loop_id: LoopId, older: Size) {
  for (owner, address) in @overwritten {
    at = @state.heap.objects.position(address.object) else continue
    if owner != loop_id or at >= older { continue }
    edit content = @state.heap.objects[address.object].content
    latest = content.at(address.route)
      .map_routes(route => route_after(route, loop_id, :abandoned))
      .map_sources(source => source.map_address(inner => Address { ..inner, is_picked: true }))

    content.write(address.route, latest, :surely, @here)
  }
}

// The items of `added` have just been put in `list`.
fn Follower.note_appending(edit self, list: Value, added: Value) {
  if heap.as_extent(@state.heap.length_of(added)) is :fixed(_) { @note_gathering(list, added) }
}

fn Follower.note_gathering(edit self, container: Value, added: Value) {
  for index in indexes_in(@state.heap.sources_within(added).flat_map(routes_behind)) {
    for id in container.sources.filter_map(heap.object_of) { @gathered.add((index, id)) }
  }
}

// However many items such a container has, it lacks this iteration's until that's added. It may
// have joined the many from its site by now. A map from before the loop may have all of its keys
// already.
fn Follower.await_items(edit self, loop_id: LoopId, older: Size) {
  for _, edit object in @state.heap.objects { tallies.await_computed(edit object.content, loop_id) }
  for (index, made) in @gathered {
    if index != :current(loop_id) { continue }
    for id in [made, ObjectId { ..made, many: loop_id }] {
      at = @state.heap.objects.position(id) else continue
      edit object = @state.heap.objects[id]
      if at < older and object.extent is none { continue }
      object.content.parts[:items] = object.content.part(:items).either(Value.of(:absent([])))
    }
  }
}

// Which items a value keeps for the object that holds it. A link back to that object keeps none.
fn State.indexes_kept(self, value: Value, holder: ObjectId) -> Set<Index> {
  indexes_in(@heap.levels_through(value, id => id != holder).flat_map(level => {
    level.sources.keys().flat_map(routes_behind) + level.notes.stored_for()
  }))
}

// The places in the original that a source has something of.
fn routes_behind(source: Source) -> List<Route> {
  if source is :truth(found, _) { return found }
  if source.origin() is some(route) { [route] } else { [] }
}

// Which items of the original's containers the routes go through.
fn indexes_in(through: [Route]) -> Set<Index> {
  var indexes = Set<Index>()
  for route in through {
    for step in route {
      if step is :item(index) | :key(index) { indexes.add(index) }
    }
  }

  indexes
}

// What was said of the current item now applies to an earlier one, or to all of them.
fn State.advance(edit self, loop_id: LoopId, progress: Progress) {
  if not @is_reached { return }
  @facts.retain(fact => not fact.is_about(route => routes.has_index(route, :current(loop_id))))
  @found_true.retain(route => not routes.has_index(route, :current(loop_id)))

  // This comes first, so that the current item's facts match the earlier ones' when they're joined.
  @heap.map_routes(route => route_after(route, loop_id, progress))
  for _, edit object in @heap.objects {
    if object.content.has_source(may_have_index) {
      object.content = object.content.map_sources(source => match source {
        :position(owner, _) if owner == loop_id => :index
        else => source.map_address(address => {
          Address { ..address, route: route_after(address.route, loop_id, :abandoned) }
        })
      })
    }

    object.content.advance(loop_id, progress)
  }
}

// Whether a source is a loop's index, or refers to an item of the method's own by one.
fn may_have_index(source: Source) -> Bool {
  match source {
    :position(_, _) => true
    :address(address) | :list(address, _) | :boxed(_, address) => not address.route.is_empty()
    else => false
  }
}

fn route_after(route: Route, loop_id: LoopId, progress: Progress) -> Route {
  routes.map_indexes(route, index => index_after(index, loop_id, progress))
}

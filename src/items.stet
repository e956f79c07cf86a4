// A loop over a whole container visits each item once, so it can replace them all, one at a time.
// While it runs, the container's value has three parts: `done` for the items of earlier iterations,
// `current` for this one's, and `items` for the rest. The first two are like the rest until they're
// set.
part of values

// Only one loop at a time has those parts in a container.
fn Value.tracked_loop(self) -> LoopId? {
  for part, _ in @parts {
    if part is :current(loop_id) | :done(loop_id) { return loop_id }
  }

  none
}

// The part that an index stands for, if it stands for just one item.
fn Value.part_at(self, index: Index) -> Part? {
  :current(loop_id) = index else return none
  if (@tracked_loop() else loop_id) == loop_id { :current(loop_id) } else { none }
}

fn Value.any_item(self) -> Value {
  claim if @parts.get(:items) is some(items) { result.keeps_originals(items) }

  var item = @part(:items)
  for part, content in @parts {
    if part is :current(_) | :done(_) { item = item.either(content) }
  }

  item
}

// Those that a loop has been at, if it has set the current one, or else all of them.
pub fn Value.reached_items(self) -> Value {
  loop_id = @tracked_loop() else return @any_item()
  current = @parts.get(:current(loop_id)) else return @any_item()
  current.either(@parts.get(:done(loop_id)) else Value {})
}

// Stops telling the items apart.
fn Value.untrack(edit self) {
  if @tracked_loop() is none { return }
  @parts[:items] = @any_item()
  @parts.retain((part, _) => part is not :current(_) | :done(_))
}

// Where a loop has got to.
pub type Progress = first_iteration_ended | iteration_ended | completed | abandoned

// Moves the items on, here and in every part.
pub fn Value.advance(edit self, loop_id: LoopId, progress: Progress) {
  for _, edit content in @parts { content.advance(loop_id, progress) }
  if @tracked_loop() != loop_id { return }
  match progress {
    :first_iteration_ended | :iteration_ended => {
      var done = @parts.swap_remove(:current(loop_id)) else @part(:items)
      if progress == :iteration_ended { done = done.either(@part(:done(loop_id))) }
      @parts[:done(loop_id)] = done
    }
    :completed => {
      @parts[:items] = @part(:done(loop_id))
      @parts.swap_remove(:done(loop_id))
    }
    :abandoned => @untrack()
  }
}

// What an index means once its loop has moved on.
pub fn index_after(index: Index, loop_id: LoopId, progress: Progress) -> Index {
  if index != :current(loop_id) and index != :earlier(loop_id) { return index }
  match progress {
    :first_iteration_ended | :iteration_ended => :earlier(loop_id)
    :completed => :all
    :abandoned => :unsure
  }
}

// Changes each route into the original.
pub fn Source.map_routes(self, change: fn(Route) -> Route) -> Source {
  match self {
    :zero(known) => :zero(facts.map_routes(known, change))
    :absent(known) => :absent(facts.map_routes(known, change))
    :truth(found, types) =>
      :truth(Set.of(found.map(change)).keys(), facts.map_routes(types, change))
    :answer(yes, no) => :answer(facts.map_routes(yes, change), facts.map_routes(no, change))
    :count(extent) => if extent.map_route(change) == extent { self } else { :computed }
    :original(route) => :original(change(route))
    :converted(route) => :converted(change(route))
    :into_original(route) => :into_original(change(route))
    :window(route, extent) => :window(change(route), extent.map_route(change))
    :list(address, extent) => :list(address, extent.map_route(change))
    :delegated(call, route) => {
      scalars = call.scalars.map(((at, source)) => (at, source.map_routes(change)))
      :delegated(Delegation { ..call, origin: change(call.origin), scalars }, change(route))
    }
    :number(_)
      | :constant
      | :computed
      | :argument(_)
      | :position(_, _)
      | :index
      | :extra(_)
      | :address(_)
      | :boxed(_, _)
      | :function(_)
      | :foreign(_)
      | :unknown(_) => self
  }
}

// A route that changes no longer leads to just one container.
pub fn Extent.map_route(self, change: fn(Route) -> Route) -> Extent {
  if self is :of_original(route) and change(route) != route { :unsure } else { self }
}

pub fn Source.map_address(self, change: fn(Address) -> Address) -> Source {
  match self {
    :address(address) => :address(change(address))
    :list(address, extent) => :list(change(address), extent)
    :boxed(type_id, address) => :boxed(type_id, change(address))
    else => self
  }
}

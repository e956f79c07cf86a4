// The variables and other objects that a method has made, and reading and writing through pointers.
part changes, containers, conversions, interfaces, lazy, loans

import graph
import ./facts { Fact }
import ./go_source { Doubt, Position, TypeId }
import ./routes { Index, LoopId, Route, Step }
import ./tallies
import ./values { Address, Extent, ObjectId, Part, Reach, Source, Value, any_of }

// The original, or code that isn't followed, can reach an object.
pub data Leak { doubt: Doubt, is_to_original: Bool = false }

pub data Object {
  content: Value,
  extent: Extent? = none,  // how much it holds, if it was made to be a slice's array
  is_made: Bool = false,   // It's a map, or such an array whose slices aren't nil.
  leak: Leak? = none,
  loans: Map<Route, Doubt> = Map(),  // the fields whose addresses imported code has been given

  // If this stands for what a delegated call's result points to, these are that result, and whether
  // the caller has written to it since.
  delegated: Value = Value {},
  is_patched: Bool = false,
}

pub data Heap {
  objects: Map<ObjectId, Object> = Map(),
  // the sites of the delegated calls whose results may have changed
  spoiled: Map<Int, Doubt> = Map(),
  // the places in the original that have been written, and what else they may now hold
  changed: Set<(Route, Source)> = Set(),
}

// The object of the method's own that a source refers to.
pub fn object_of(source: Source) -> ObjectId? { address_of(source)?.object }

fn address_of(source: Source) -> Address? {
  if source is :address(address) | :list(address, _) | :boxed(_, address) { address } else { none }
}

pub fn objects_in(value: Value) -> List<ObjectId> {
  var found = value.sources.filter_map(object_of)
  for _, part in value.parts { found.append(objects_in(part)) }
  found
}

pub fn Heap.refers_to(self, id: ObjectId) -> Bool {
  @objects.any((_, object) => object.content.has_source(source => object_of(source) == id))
}

// Such an address is into the original if the call returned that and not a copy.
pub fn Heap.is_inside_delegated(self, address: Address) -> Bool {
  not address.route.is_empty() and not @objects[address.object].delegated.sources.is_empty()
}

// What the method has put in an array or a map of its own.
spec fn Heap.items_in(self, id: ObjectId) -> Value? {
  (try @objects.get(id)).content.parts.get(:items)
}

// `pointer` has to be a pointer. A nil one adds nothing, since the method would panic.
pub fn Heap.load(self, pointer: Value) -> Value {
  claim every source in pointer.sources {
    if source is :into_original(route) { result.sources.has(:original(route)) }
  }

  claim every source in pointer.sources {
    if source is :address(address)
        and not address.is_picked
        and address.route is [:item(:all)]
        and @items_in(address.object) is some(items) {
      result.keeps_originals(items)
    }
  }

  pointer.derive_any(pointer.sources.map(source => match source {
    :original(route) => @original_at(route + [:target])
    :into_original(route) => @original_at(route)
    :delegated(call, route) => Value.of(:delegated(call, route + [:target]))
    :address(address) => {
      object = @objects[address.object]
      value = address.view(object.content.at(address.route))
      if object.leak is some(leak) { value.either(Value.of(:unknown(leak.doubt))) } else { value }
    }
    :foreign(_) | :unknown(_) => Value.of(source)
    else => Value {}
  }))
}

// Returns a pointer to a part of what `pointer` points to.
pub fn inner_pointer(pointer: Value, step: Step) -> Value {
  pointer.derive(source => match source {
    :original(route) => :into_original(route + [:target, step])
    :into_original(route) => :into_original(route + [step])
    :address(address) => :address(address.then(step))
    :foreign(_) | :unknown(_) => source
    else => none
  })
}

pub fn field_pointer(pointer: Value, name: Str) -> Value { inner_pointer(pointer, :field(name)) }

// `here` is the statement that stores the value.
pub fn Heap.store(edit self, pointer: Value, value: Value, here: Position) {
  claim if pointer.sources.keys() is [:address(address)]
      and address.route is [:item(:all | :unsure)] {
    @items_in(address.object) is some(items) and items.keeps_originals(value)
  }

  places = pointer.sources.count(source => source is not :zero(_))
  is_many = pointer.sources.any(source => object_of(source)?.is_many() == true)
  reach: Reach = if places == 1 and not is_many { :surely } else { :perhaps }

  for source in pointer.sources {
    if source is :address(address) {
      edit object = @objects[address.object]
      object.content.write(address.route, value, reach, here)
      if not object.delegated.sources.is_empty() { object.is_patched = true }
    }

    if @leak_through(source, here) is some(leak) { @let_out(value, leak) }
    @note_change(source, value, here)
  }
}

// Says who else gets hold of what's stored through a pointer.
fn Heap.leak_through(self, pointer: Source, here: Position) -> Leak? {
  match pointer {
    :original(_) | :into_original(_) | :window(_, _) => Leak {
      doubt: Doubt { position: here, reason: "a write to the original" },
      is_to_original: true,
    }
    :foreign(doubt) | :unknown(doubt) => Leak { doubt }
    else => @objects[try object_of(pointer)].leak
  }
}

// Marks all that can be reached from a value as leaked.
pub fn Heap.let_out(edit self, value: Value, leak: Leak) {
  claim every id in (old self).reachable(objects_in(value)) {
    @objects.get(id)?.leak is some(known) and (known.is_to_original or not leak.is_to_original)
  }

  claim every id, before in old @objects {
    @objects.get(id) is some(object)
      and identical(object.content, before.content)
      and object.extent == before.extent
  }

  reached = @reachable(objects_in(value))
  @spoil(value, leak.doubt)
  for id in reached {
    @objects[id].add_leak(leak)
    @spoil(@objects[id].content, leak.doubt)
  }
}

pub fn Heap.spoil(edit self, value: Value, doubt: Doubt) {
  for source in value.all_sources() {
    if source is :delegated(call, _) { _ = @spoiled.get_or_insert(call.site, doubt) }
  }
}

fn Object.add_leak(edit self, leak: Leak) {
  if @leak is none or leak.is_to_original and @leak?.is_to_original == false { @leak = leak }
}

fn Heap.reachable(self, starts: [ObjectId]) -> Set<ObjectId> {
  graph.reachable(starts, id => objects_in(@objects[id].content))
}

// The sources of a value, and of all that can be reached from it.
pub fn Heap.sources_within(self, value: Value) -> List<Source> {
  value.all_sources()
    + @reachable(objects_in(value)).keys().flat_map(id => @objects[id].content.all_sources())
}

// The same, apart from those that only refer to the objects on the way.
pub fn Heap.leaves_within(self, value: Value) -> List<Source> {
  @sources_within(value).filter(source => object_of(source) is none)
}

// The levels of a value, and of what can be reached from it through the objects that pass a test.
pub fn Heap.levels_through(self, value: Value, enters: fn(ObjectId) -> Bool) -> List<read Value> {
  reached = graph.reachable(
    objects_in(value).filter(enters),
    id => objects_in(@objects[id].content).filter(enters),
  )

  var levels = value.levels()
  for id in reached { levels.append(@objects[id].content.levels()) }
  levels
}

pub fn Heap.levels_within(self, value: Value) -> List<read Value> {
  @levels_through(value, _ => true)
}

// Whether a value may be more than its sources show. A constant may have been looked up in an
// imported table by one of the original's items, and a blank may have been written over.
pub fn Heap.may_vary(self, value: Value) -> Bool {
  @levels_within(value).any(level => {
    level.notes.has_inputs() or level.blanks.any((_, choice) => choice.is_in_doubt)
  })
}

pub fn Heap.has_added_blank(self, value: Value) -> Bool {
  @levels_within(value).any(level => level.blanks.any((_, choice) => choice.is_added()))
}

// Whether the object that a source refers to has that very source at the end of an outline, which
// is followed from one of the positions in `starts`.
pub fn Heap.leads_back(self, source: Source, outline: [Step], starts: [Int]) -> Bool {
  object = object_of(source) else return false
  reached = graph.reachable(starts.map(at => (Address { object }, at)), ((address, at)) => {
    value = @content_at(address)
    if at < outline.size and not value.parts.is_empty() {
      [(address.then(outline[at]), at + 1)]
    } else {
      value.sources.filter_map(address_of).map(target => (target, at))
    }
  })

  reached.any(((address, at)) => {
    at == outline.size and @content_at(address).sources.map(as_stored).has(as_stored(source))
  })
}

fn as_stored(source: Source) -> Source {
  source.map_address(address => Address { object: address.object, route: address.route })
}

fn Heap.content_at(self, address: Address) -> Value {
  @objects[address.object].content.at(address.route)
}

// Whether a source refers to objects that a loop has made, and linked to one another.
pub fn Heap.is_chain(self, source: Source) -> Bool {
  id = object_of(source) else return false
  id.is_many() and graph.reachable(@many_in(id), inner => @many_in(inner)).has(id)
}

fn Heap.many_in(self, id: ObjectId) -> List<ObjectId> {
  objects_in(@objects[id].content).filter(inner => inner.is_many())
}

// Takes in the objects of other paths. `mine` and `theirs` are the facts that only one side knows.
pub fn Heap.join(edit self, mine: [Fact], other: Heap, theirs: [Fact]) {
  for id, edit object in @objects {
    if other.objects.get(id) is some(twin) {
      if object != twin { object.join(mine, twin, theirs) }
    } else {
      object.assume(mine)
    }
  }

  for id, object in other.objects {
    if not @objects.has(id) { @objects.get_or_insert(id, object).assume(theirs) }
  }

  for site, doubt in other.spoiled { _ = @spoiled.get_or_insert(site, doubt) }
  @changed.add_all(other.changed)
}

fn Object.join(edit self, mine: [Fact], other: Object, theirs: [Fact]) {
  @content = @content.join(mine, other.content, theirs)
  @delegated = @delegated.either(other.delegated)
  @is_patched = @is_patched or other.is_patched
  @is_made = @is_made and other.is_made
  if @extent != other.extent { @extent = :unsure }
  if other.leak is some(leak) { @add_leak(leak) }
  for route, doubt in other.loans { _ = @loans.get_or_insert(route, doubt) }
}

fn Object.assume(edit self, known: [Fact]) { @content = @content.join(known, Value {}, []) }

// Drops the objects that nothing refers to, apart from the first `older`. Objects stay in the order
// that they were made, so those are the ones from before a loop or a call.
pub fn Heap.sweep(edit self, older: Size, result: Value, here: Position) {
  live = @reachable(@objects.keys()[..older] + objects_in(result))

  // Such a write may have gone to the original, or be seen through another part of the result.
  for id, object in @objects.filter((id, object) => object.is_patched and not live.has(id)) {
    doubt = Doubt { position: here, reason: "a write to a copy that's then dropped" }
    @let_out(Value.of(:address(Address { object: id })).either(object.delegated), Leak { doubt })
  }

  @objects.retain((id, _) => live.has(id))
}

// Ends an iteration. What it made joins what earlier ones did, so that the next can make its own.
// That includes the many of its inner loops. A lazy loop may have made a container just once.
pub fn Heap.age(edit self, older: Size, loop_id: LoopId, is_lazy: Bool, here: Position) {
  @sweep(older, Value {}, here)
  var young = Set.of(@objects.keys()[older..].filter(id => id.many != loop_id))
  if is_lazy { young = young.difference(@carried_over(older, loop_id)) }
  @retire(young, loop_id)
  @objects.retain((id, _) => not young.has(id))
}

// Joins each object to the many that its site has made, so that nothing refers to it any more.
fn Heap.retire(edit self, young: Set<ObjectId>, loop_id: LoopId) {
  for id in young {
    object = copy @objects[id]
    @objects[id].content = Value {}
    @objects.get_or_insert(ObjectId { ..id, many: loop_id }, object).join([], object, [])
  }

  for _, edit object in @objects {
    if not object.content.has_source(source => object_of(source) is some(id) and young.has(id)) {
      continue
    }

    object.content = object.content.map_sources(source => source.map_address(address => {
      if young.has(address.object) {
        Address { ..address, object: ObjectId { ..address.object, many: loop_id } }
      } else {
        address
      }
    }))
  }
}

pub fn Heap.map_routes(edit self, change: fn(Route) -> Route) {
  for _, edit object in @objects {
    object.content = object.content.map_routes(change)
    object.delegated = object.delegated.map_routes(change)
    object.extent = object.extent.map(extent => extent.map_route(change))
  }

  @changed = Set.of(@changed.map(((route, source)) => (change(route), source)))
}

// All the routes into the original that the objects mention.
pub fn Heap.routes(self) -> Set<Route> {
  var found = Set<Route>(), scratch = copy self
  scratch.map_routes(route => {
    found.add(route)
    route
  })

  found
}

// Whether one of the copy's containers has all of the original's items.
//
// A new container lacks them all, so its items have the source `absent`, with the facts that may
// excuse that. What happens then depends on what's stored in it:
// - An item that's traced to the original takes the `absent` away. Its own route shows later
//   whether it's the right item, and whether a loop came to them all.
// - A constant, or anything new once the container has its own, is an extra. It does no harm, but
//   the container lacks whatever it lacked before.
// - A computed item has no route to show, so it leaves the `absent` too. But in a loop over one of
//   the original's containers, it adds a Tally to the excuses, and gets a note of the item that it
//   was stored for. The note changes as a route would, if the loop stops early or keeps only the
//   last.
//
// In the end, the judge accepts a tally if the original's container is at the same place as the
// copy's.
import ./choices { Choice }
import ./facts { Fact }
import ./go_source { Package }
import ./heap { Heap, object_of, objects_in }
import ./routes { LoopId, Route }
import ./sharing
import ./values { Extent, Part, Source, Value }

// ---- Tallies

// How many computed items one of the copy's containers has been given.
pub type Tally =
  | started                         // at least one, which excuses nothing
  | one_for_each(container: Route)  // one for each of those in the original's container
  | one_unless_nil(items: Route)    // one for each of those items, or else that was nil

pub fn Tally.map_route(self, change: fn(Route) -> Route) -> Tally {
  match self {
    :started => :started
    :one_for_each(container) => :one_for_each(change(container))
    :one_unless_nil(items) => :one_unless_nil(change(items))
  }
}

// The excuses of a container that has a computed item for each of these, though there may be none.
pub fn one_for_each(items: [Route]) -> List<Fact> {
  var known = List<Fact>()
  for item in items.map(routes.outline) {
    known.push(:tally(:one_for_each(copy item[..item.size - 1])))
    known.push(:tally(:one_unless_nil(item)))
  }

  known
}

// The same, for one that has just been given such an item.
pub fn started(items: [Route]) -> List<Fact> { one_for_each(items) + [:tally(:started)] }

// Such an `absent` is only about the container. Reading one of its items doesn't give a zero for
// that.
pub fn is_tally(source: Source) -> Bool { source is :absent(known) and known.has(:tally(:started)) }

pub fn untallied(take items: Value) -> Value {
  claim result.keeps_originals(items)

  var plain = Value { ..items, sources: items.sources.filter(source => not is_tally(source)) }
  plain.notes.retain(note => note is not :stored_for(_))
  plain
}

// ---- What kind of item is being stored

// A loop around the code that's being followed, how many iterations it has, and how many objects
// there were before it.
pub data OpenLoop { id: LoopId, extent: Extent, older: Size }

// The items of the original's that the loops are at.
pub fn items_at(loops: [OpenLoop]) -> List<Route> {
  loops.filter_map(each => {
    :of_original(route) = each.extent else return none
    route + [:item(:current(each.id))]
  })
}

// The point in a method at which something is put in a container.
pub data Storing { package: read Package, heap: read Heap, facts: [Fact], loops: [OpenLoop] }

// One with a fixed count, which can't copy a slice, doesn't count.
fn Storing.is_in_loop(self) -> Bool { @loops.any(each => each.extent is not :fixed(_)) }

// An item that a loop makes for one of the original's isn't an extra, even if it has constants in
// some of its fields.
fn Storing.is_extra(self, item: Value) -> Bool {
  if item.sources.is_empty() { return false }
  if item.is_all(source => source.is_index()) { return true }
  leaves = @heap.leaves_within(item)
  has_constant = leaves.any(leaf => is_for_any_item(leaf) and not leaf.is_nothing())
    or @heap.has_added_blank(item)
  is_constant = leaves.all(is_for_any_item) and not @heap.may_vary(item)
  if not @is_in_loop() { return has_constant or is_constant }

  // What a variable still points to may be filled in once it's been added.
  may_be_filled = objects_in(item).any(id => @heap.refers_to(id))
  has_constant and is_constant and not may_be_filled
}

// It's nothing or a constant, but not a `true` that may be a copy of the item that a loop is at.
fn is_for_any_item(source: Source) -> Bool {
  :truth(found, _) = source else return source.is_nothing_or_constant()
  not found.any(route => route.any(step => step is :item(_) | :key(_)))
}

// Whether a container has been given items of the original's, and no loop is still doing that.
// Anything new that it gets then is an extra. Computed items count if they were stored for the very
// container that a loop is now at an item of.
pub fn is_finished(heap: Heap, container: Value, current: [Route]) -> Bool {
  for id in container.sources.filter_map(object_of) {
    items = heap.objects[id].content.parts.get(:items) else continue
    if current.any(item => items.notes.has(:stored_for(item[..item.size - 1] + [:item(:all)]))) {
      return true
    }
  }

  origins = heap.sources_within(container).filter_map(source => source.origin())
  origins.any(route => routes.has_index(route, :all))
    and not origins.any(route => route.any(step => step is :item(:earlier(_)) | :key(:earlier(_))))
}

// How much of an item or a key is traced to the original.
type Tracing =
  | traced
  | partly_computed
  | untraced  // On some path, nothing in it tells which of the original's it's for.

// What an item only links to, which is older than the innermost loop, isn't its own.
fn Storing.own_levels(self, item: Value) -> List<read Value> {
  older = @loops.last()?.older else 0
  targets = item.sources.filter_map(object_of)
  @heap.levels_through(item, id => {
    targets.has(id) or @heap.objects.position(id) is some(at) and at >= older
  })
}

fn is_computed(value: Value) -> Bool { value.sources.any(source => source.is_computed()) }

fn Storing.has_computed(self, item: Value) -> Bool {
  @own_levels(item).any(level => is_computed(level))
}

fn Storing.tracing(self, item: Value) -> Tracing {
  if is_computed(item) { return :untraced }
  own = @own_levels(item)
  has_origin = own.any(level => level.sources.any(source => source.origin() is not none))
  if not has_origin and not own.all(level => level.is_empty()) { return :untraced }
  if own.any(level => is_computed(level)) { :partly_computed } else { :traced }
}

// An item or a key, with notes of those that it's stored for, unless its sources all say so.
fn Tracing.noted(self, take value: Value, originals: [Route]) -> Value {
  if self != :traced { value.add_notes(originals.map(route => :stored_for(route))) }
  value
}

// The item as all that a list has. If it's untraced, that lacks any that it isn't stored for.
fn Tracing.tallied(self, take item: Value, current: [Route]) -> Value {
  if self == :untraced { item.with_sources([:absent(started(current))]) } else { item }
}

// ---- Lists

// The items of a list that has just these.
pub fn Storing.listed(self, items: [Value]) -> Value {
  var list = Value.holding(Value.of(:absent([])))
  for item in items { list.add_items(@as_only_item(item)) }
  list.part(:items)
}

fn Storing.as_only_item(self, item: Value) -> Value {
  if @is_extra(item) { return item.as_extra().with_sources([:absent([])]) }
  if not @is_in_loop() {
    has_computed = @has_computed(item)
    return if has_computed { Tracing.untraced.tallied(item.as_extra(), []) } else { item }
  }

  (tracing, current) = (@tracing(item), items_at(@loops))
  stored = if @is_reused(item) { current.map(routes.some_of) } else { copy current }
  @with_blanks_added(tracing.tallied(tracing.noted(item, stored), current))
}

// Whether an item points to the same computed value in each iteration, which can only be one's.
fn Storing.is_reused(self, item: Value) -> Bool {
  innermost = @loops.last() else return false
  [:address(address) | :list(address, _)] = item.sources.keys() else return false
  @heap.objects.position(address.object) is some(at)
    and at < innermost.older
    and not address.object.is_many()
    and not routes.has_index(address.route, :current(innermost.id))
    and innermost.extent is :of_original(_)
    and @has_computed(item)
}

// A blank that a loop adds is an extra, unless it's been found to be what the current item is.
fn Storing.with_blanks_added(self, take item: Value) -> Value {
  for type_id in item.blanks.keys() {
    known = facts.both(@facts, item.blanks[type_id].boxed else [])
      .filter(fact => fact.is_about(routes.has_current))

    is_found = known.any(fact => {
      left = facts.types_left(known, at => fact.route() == at)
      fact.is_emptiness() or left is some(types) and sharing.are_only(@package, types, type_id)
    })

    if is_found or sharing.is_ever_alone(@package, type_id) { continue }
    item.blanks[type_id] = Choice { is_loop_extra: true }
    item = item.with_sources([:absent([])])
  }

  item
}

// The items of a list, with their tally if they're computed all at once from `whole`, which is a
// string or a foreign list. There's then nothing left to copy from any list that all went into
// that.
pub fn tallied_at_once(take items: Value, whole: Value, current: [Route]) -> Value {
  claim result.keeps_originals(items)

  if not is_computed(whole) { return items }
  var known = started(current)
  for input in whole.inputs().filter(input => not routes.is_partial(input)) {
    list = if input is [.., :item(:all)] { input[..input.size - 1] } else { input[..] }
    known.push(:nothing_left(routes.outline(list)))
  }

  var tallied = items.with_sources([:absent(known)])
  tallied.add_notes(current.map(route => :stored_for(route)))
  tallied
}

// ---- Maps

// What a map gets for a key and an item.
pub data Entry { key: Value, item: Value, is_extra: Bool = false }

pub fn Storing.entry(self, map: Value, key: Value, item: Value) -> Entry {
  is_extra_item = @is_extra(item)
  is_constant_key = @is_extra(key) or key == Value.zero()
  is_extra = (is_extra_item or @heap.is_new(item))
    and @heap.is_new(key)
    and (is_constant_key
      or is_extra_item and not @is_in_loop()
      or is_finished(@heap, map, items_at(@loops)))

  if is_extra {
    added = if @may_clear_entry(item) { item } else { item.as_extra() }
    return Entry { key: key.as_extra(), item: added, is_extra }
  }

  var entry = Entry { key, item }
  if not is_constant_key { @tally_entry(map, edit entry.key, edit entry.item) }

  // The `true` of a set's key is worked out from that key.
  entry.item.sources = Set.of(entry.item.sources.map(source => if source is :truth(_, _) {
    :computed
  } else {
    source
  }))

  entry
}

// Unlike a constant or a blank, an item with nothing in it may be meant to clear one of a map's
// own.
fn Storing.may_clear_entry(self, item: Value) -> Bool {
  item.blanks.is_empty()
    and not @heap.has_added_blank(item)
    and @heap.leaves_within(item).all(leaf => leaf.is_nothing())
    and not @heap.may_vary(item)
}

// Adds the tallies to a key and an item that a map is about to get. A key that's the same for each
// of a loop's items is stored only once.
fn Storing.tally_entry(self, map: Value, edit key: Value, edit item: Value) {
  tracing = @tracing(key)
  all = items_at(@loops)
  current = if tracing == :traced { copy all } else { @items_behind(key) }
  key = tracing.noted(key, current.map(route => routes.key_of(route)))
  has_computed = @has_computed(item)
  if has_computed or tracing == :untraced { item = @tracing(item).noted(item, current) }

  if tracing != :untraced { return }
  if has_computed and not @is_in_loop() { item = item.as_extra() }
  known = @lack_so_far(map) else return
  lack = Source.absent(facts.both(known, started(current)))
  if current.last() != all.last() and not @heap.is_new(item) { key = key.with_sources([lack]) }

  item = item.with_sources([lack])
}

// Those of the current items for each of which a key may be different.
fn Storing.items_behind(self, key: Value) -> List<Route> {
  // It may be the original's key on one path, and a fixed one on another.
  is_mixed = is_computed(key)
  inputs = @own_levels(key).flat_map(level => {
    sources = level.sources.filter(source => not is_mixed or source is not :original(_))
    sources.filter_map(source => source.input()) + level.notes.inputs()
  })

  items_at(@loops).filter(item => inputs.any(input => routes.share_last_index(item, input)))
}

// What's known on the paths where a map lacks items, not counting those that a loop has yet to
// reach.
fn Storing.lack_so_far(self, map: Value) -> List<Fact>? {
  reached = map.sources.filter_map(object_of).map(id => @heap.objects[id].content.reached_items())
  values.any_of(reached).absence()
}

// ---- From one iteration to the next

// A container that a loop has been giving computed items lacks the next one, until that's stored.
pub fn await_computed(edit container: Value, loop_id: LoopId) {
  edit items = container.parts.get(:items) else return
  for route in items.notes.stored_for() {
    if route.last() != :item(:earlier(loop_id)) { continue }
    stale = one_for_each([route])
    items.sources = Set.of(items.sources.map(each => match each {
      :absent(known) => :absent(known.filter(fact => not stale.has(fact)))
      else => each
    }))
  }
}

// The innermost loop's iteration has ended, and may have set an item of some lists by its index.
pub fn tally_set_items(package: Package, edit heap: Heap, loops: [OpenLoop]) {
  part = Part.current(loops[loops.size - 1].id)
  current = items_at(loops)
  for id in heap.objects.keys() {
    list = heap.objects[id]
    item = list.content.parts.get(part) else continue
    if list.extent is none or is_unset(item) { continue }
    tracing = Storing { package, heap, facts: [], loops }.tracing(item)

    // A list that had its items already loses none if the loop stops.
    noted = tracing.noted(item, if is_unset(list.content.part(:items)) { current } else { [] })
    heap.objects[id].content.parts[part] = tracing.tallied(noted, current)
  }
}

// An item of a new list is zero all through, until it's set.
fn is_unset(value: Value) -> Bool {
  value.levels().all(level => level.is_all(source => source is :zero(_)))
}

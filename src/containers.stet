// Slices, arrays and maps. All the items of one are described by a single value, apart from the
// container itself, so that copying a list says nothing of what its items point to.
part of heap

// The length that a number stands for. A length that's sometimes 0, and only when the original's
// is, is still the original's.
pub fn as_extent(number: Value) -> Extent {
  if not number.notes.is_empty() { return :unsure }
  match number.sources.keys() {
    [:zero(_)] => :fixed(0)
    [:number(length)] => :fixed(length)
    [:count(extent)] => extent
    [:count(:of_original(route)), :zero(known)] if facts.implies(known, :empty(route)) =>
      :of_original(route)
    else => :unsure
  }
}

// Which item an index is of, in a container of this length.
pub fn index_in(extent: Extent, index: Value) -> Index {
  if index.only_source() is some(:position(loop_id, count)) and count == extent {
    :current(loop_id)
  } else {
    :unsure
  }
}

pub fn Heap.length_of(self, container: Value) -> Value {
  container.map_sources(source => match source {
    :zero(_) => source
    :original(route) => count(extent_of(route))
    :list(_, extent) | :window(_, extent) => count(extent)
    :address(map) if @has_all_keys_of(map.object) is some(route) => count(extent_of(route))
    else => :computed
  })
}

// If a container has been given an item for each in one of the original's, and is empty, any other
// has as many.
pub fn Heap.facts_if_empty(self, container: Value) -> List<Fact> {
  items = any_of(container.sources.map(source => match source {
    :address(map) => @content_at(map.then(:item(:all)))
    else => @items_of(Value.of(source))
  }))

  origins = @levels_within(items).flat_map(level => {
    level.sources.filter_map(source => source.origin()) + level.notes.stored_for()
  })

  counted = origins.filter_map(route => route[..try route.find(:item(:all))] + [:item(:all)])
  [item] = Set.of(counted).keys() else return []
  if routes.is_partial(item) { return [] }
  matching = tallies.one_for_each([item])
  if items.absence() is some(known) { facts.common_excuses(matching, known) } else { matching }
}

fn count(extent: Extent) -> Source {
  match extent {
    :fixed(0) => :zero([])
    :fixed(_) | :of_original(_) => :count(extent)
    :unsure | :part => :computed
  }
}

fn extent_of(original: Route) -> Extent {
  if routes.is_definite(original) { :of_original(original) } else { :unsure }
}

// Returns a slice of the whole array that `pointer` points to.
pub fn slice_of_array(pointer: Value, length: Int) -> Value {
  pointer.map_sources(source => match source {
    :original(route) => :window(route + [:target], :fixed(length))
    :into_original(route) => :window(route, :fixed(length))
    :address(address) => :list(address, :fixed(length))
    else => source
  })
}

// `high` is none for `list[low:]`. The result has the same array behind it.
pub fn Heap.reslice(self, list: Value, low: Value, high: Value?) -> Value {
  length = as_extent(@length_of(list))
  is_whole = as_extent(low) == :fixed(0)
    and (high is none or high is some(end) and length.is_sure() and as_extent(end) == length)

  if is_whole { return list }
  list.map_sources(source => match source {
    :original(route) | :window(route, _) => :window(route, :part)
    :list(address, _) => :list(address, :part)
    else => source
  })
}

// Returns a pointer to items of a slice. `choose` is given the slice's length, if the slice is
// known to be all of its array, and says which items are meant.
pub fn Heap.item_pointer(self, list: Value, choose: fn(Extent) -> Index) -> Value {
  list.derive(source => match source {
    :original(route) => :into_original(route + [:item(choose(extent_of(route)))])
    :window(route, extent) => :into_original(route + [:item(choose(extent))])
    :list(address, extent) => {
      is_current = extent == :part or (@extent_at(address) else extent) == extent
      :address(address.then(:item(choose(if is_current { extent } else { :unsure }))))
    }
    :foreign(_) | :unknown(_) => source
    else => none
  })
}

// This is none for an array that's a variable, a field or an item.
fn Heap.extent_at(self, address: Address) -> Extent? {
  if address.route.is_empty() { @objects[address.object].extent } else { none }
}

// Wherever `list` may be the original's, `items` may be the very items that it has.
spec fn has_items_of(items: Value, list: Value) -> Bool {
  every source in list.sources {
    if source is :original(route) { items.has_original(route + [:item(:all)]) }
  }
}

// The same, for the items of an array that the method made.
spec fn Heap.shares_items(self, array: ObjectId, list: Value) -> Bool {
  @items_in(array) is some(items) and has_items_of(items, list)
}

pub fn Heap.items_of(self, list: Value) -> Value {
  claim has_items_of(result, list)

  // What's been put in one of the method's own lists is still there when it's read.
  claim every source in list.sources {
    if source is :list(Address { object: id, route: [], is_picked: false, .. }, extent)
        and extent != :part
        and @objects.get(id)?.extent == extent
        and @items_in(id) is some(items) {
      result.keeps_originals(items)
    }
  }

  of_nil = list.sources.filter_map(source => if source is :zero(known) {
    Source.absent(known)
  } else {
    none
  })

  pointer = @item_pointer(list, extent => if extent == :part { :unsure } else { :all })
  prove every source in list.sources {
    if source is :original(route) {
      any each in pointer.sources {
        each is :into_original(inner) and inner == route + [:item(:all)]
      }
    }
  }

  prove every source in list.sources {
    if source is :list(Address { object: id, route: [], is_picked: false, .. }, extent)
        and extent != :part
        and @objects.get(id)?.extent == extent {
      any each in pointer.sources {
        each is :address(inner)
          and inner.object == id
          and inner.route is [:item(:all)]
          and not inner.is_picked
      }
    }
  }

  items = @load(pointer)

  // An array's length is its own, so computed items that fill it weren't stored for any others.
  is_array = list.sources.any(source => source is :list(address, _) and @extent_at(address) is none)
  is_made_up =
    is_array and @is_new(items) and @sources_within(items).any(source => source.is_computed())

  items.either(
    Value.of_all(if is_made_up { of_nil + [:absent(tallies.started([]))] } else { of_nil })
  )
}

// Returns a pointer to a map's keys or items, which `step` names.
pub fn entry_pointer(map: Value, step: Step) -> Value {
  inner_pointer(
    map.map_sources(source => {
      if source is :original(route) { :into_original(route) } else { source }
    }),
    step,
  )
}

// Returns a pointer to the item for a key. A loop over the keys of one of the original's maps comes
// to each item of any map that has no other keys.
pub fn Heap.map_item_pointer(self, map: Value, key: Value) -> Value {
  unsure = entry_pointer(map, :item(:unsure))
  some(:original(origin)) = key.only_source() else return unsure
  [.., :key(:current(loop_id))] = origin else return unsure
  keyed = origin[..origin.size - 1]
  is_covered = key.parts.is_empty() and map.is_all(source => match source {
    :zero(_) => true
    :original(route) => route == keyed
    :address(address) => {
      keys = @objects[address.object].content.part(:keys)
      keys.parts.is_empty() and keys.is_all(other => is_key_of(other, keyed))
    }
    else => false
  })

  if is_covered { entry_pointer(map, :item(:current(loop_id))) } else { unsure }
}

fn is_key_of(source: Source, map: [Step]) -> Bool {
  source is :original(route) and route is [.., :key(_)] and route[..route.size - 1] == map
}

// Returns the route to the original's map, if the method's own has been given exactly its keys.
fn Heap.has_all_keys_of(self, map: ObjectId) -> Route? {
  object = @objects[map]
  keys = object.content.part(:keys)
  some(:original(origin)) = keys.only_source() else return none
  if origin is not [.., :key(:all)] { return none }
  route = copy origin[..origin.size - 1]
  is_empty = Fact.empty(route)
  may_lack_some = object.content.at([:item(:all)]).sources.any(source => {
    source is :absent(known) and not facts.implies(known, is_empty)
  })

  if may_lack_some or not keys.parts.is_empty() or object.leak is not none { none } else { route }
}

pub fn new_list(take items: Value, take extent: Extent) -> Object {
  held = if extent == :fixed(0) { Value.of(:absent([])) } else { items }
  Object { content: Value.holding(held), extent, is_made: true }
}

pub fn new_map() -> Object {
  Object { content: Value.holding(Value.of(:absent([]))), is_made: true }
}

// Whether nothing in a value is traced to the original.
pub fn Heap.is_new(self, value: Value) -> Bool {
  @sources_within(value).all(source => source.origin() is none)
}

// Gives a map an extra entry.
pub fn Heap.add_entry(edit self, map: Value, key: Value, item: Value, here: Position) {
  for source in map.sources {
    if source is :address(address) and @objects[address.object].leak is none {
      @objects[address.object].content.add_entry(key, item)
    } else {
      @store(entry_pointer(Value.of(source), :key(:unsure)), key, here)
      @store(entry_pointer(Value.of(source), :item(:unsure)), item, here)
    }
  }
}

// Go's `copy`.
pub fn Heap.copy_items(edit self, to: Value, from: Value, here: Position) {
  // Copying a list never counts as copying what its items point to.
  claim if to.sources.keys() is [:list(address, _)]
      and address.route.is_empty()
      and as_extent((old self).length_of(to)) != :fixed(0) {
    @shares_items(address.object, from)
  }

  if as_extent(@length_of(to)) == :fixed(0) { return }
  pointer = @first_items_pointer(to, as_extent(@length_of(from)))
  @store(pointer, @items_to_store(pointer, from), here)
}

fn Heap.first_items_pointer(self, list: Value, length: Extent) -> Value {
  claim if list.sources.keys() is [:list(address, _)] and address.route.is_empty() {
    result.sources.keys() is [:address(inner)]
      and inner.object == address.object
      and inner.route is [:item(:all | :unsure)]
  }

  @item_pointer(list, extent => if length.is_sure() and extent == length { :all } else { :unsure })
}

// Only a slice that's wholly written over comes to lack what the other does.
fn Heap.items_to_store(self, pointer: Value, from: Value) -> Value {
  claim has_items_of(result, from)

  is_replaced = pointer.sources.any(
    source => source is :address(Address { route: [:item(:all)], object, .. })
      and @objects[object].extent is not none
  )

  items = @items_of(from)
  if is_replaced { items } else { tallies.untallied(items) }
}

// Go's `append(list, more...)`. It may write into the array that `list` has, so the result is only
// a new one, with the id `spare`, if `list` is nil. `current` are the items that loops are at.
pub fn Heap.append(
  edit self,
  list: Value,
  more: Value,
  current: [Route],
  spare: ObjectId,
  here: Position,
) -> Value {
  // Nor does appending it.
  claim before Heap.append_items(_, _, given, _, _, _) { has_items_of(given, more) }

  items = @items_to_append(list, more, current)
  added = as_extent(@length_of(more))
  if added != :fixed(0) { @outgrow(list) }
  list.derive_any(
    list.sources.map(source => Value.of(@append_items(source, items, added, spare, here)))
  )
}

fn Heap.items_to_append(self, list: Value, more: Value, current: [Route]) -> Value {
  claim has_items_of(result, more)

  items = tallies.tallied_at_once(@items_of(more), more, current)
  prove has_items_of(items, more)
  if not @is_new(items) or not tallies.is_finished(self, list, current) { return items }
  plain = tallies.untallied(items)
  prove has_items_of(plain, more)
  plain.as_extra().either(Value.of(:absent([])))
}

// Only what `append` returns has the new items. Wherever else the slice is kept, it's now just a
// part of its array.
fn Heap.outgrow(edit self, list: Value) {
  for source in list.sources {
    :list(grown, before) = source else continue

    // One of many lists stands for those that are finished too. They're kept in items, or in
    // objects that are themselves many.
    spares_finished = grown.object.is_many() and before != :fixed(0)
    for id, edit object in @objects {
      if spares_finished and id.is_many() { continue }
      mark_outgrown(edit object.content, grown.object, before, spares_finished)
    }
  }
}

// Turns each slice of the array that has this length into one of just a part of it.
fn mark_outgrown(edit value: Value, array: ObjectId, length: Extent, spares_items: Bool) {
  if value.sources.any(source => object_of(source) == array) {
    value.sources = Set.of(value.sources.map(source => match source {
      :list(address, extent) if address.object == array and extent == length =>
        :list(address, :part)
      else => source
    }))
  }

  for part, edit content in value.parts {
    if spares_items and part is :items | :done(_) { continue }
    mark_outgrown(edit content, array, length, spares_items)
  }
}

fn Heap.append_items(
  edit self,
  source: Source,
  items: Value,
  added: Extent,
  spare: ObjectId,
  here: Position,
) -> Source {
  claim if source is :zero(_) and added != :fixed(0)
      or source is :list(own, _) and (old self).extent_at(own) is not none {
    result is :list(address, _)
      and @items_in(address.object) is some(held)
      and held.keeps_originals(items)
  }

  claim if source is :original(_) | :window(_, _) { result is :window(_, _) }

  if @leak_through(source, here) is some(leak) { @let_out(items, leak) }
  match source {
    :zero(known) => {
      var content = Value.holding(Value.of(:absent(known)))
      content.add_items(items)
      is_made = added is :fixed(length) and length > 0
      @objects[spare] = Object { content, extent: added, is_made }
      :list(Address { object: spare }, added)
    }
    :list(address, extent) if @extent_at(address) is some(before) => {
      after: Extent = if before == :fixed(0) { added } else { :unsure }
      edit content = @objects[address.object].content

      // Appending to a part of an array may write over the rest.
      if extent == :part {
        content.write([:item(:unsure)], items, :surely, here)
      } else {
        content.add_items(items)
      }

      @objects[address.object].extent = after
      :list(address, if extent == :part { :part } else { after })
    }
    :list(_, _) => {
      doubt = Doubt { position: here, reason: "an append to a slice of an array" }
      @let_out(Value.of(source).either(items), Leak { doubt })
      :unknown(doubt)
    }
    :window(_, :part) => source
    :original(route) | :window(route, _) => :window(route, :unsure)
    else => source
  }
}

// Go's `delete` and `clear`, after which there's no telling which items are left.
pub fn Heap.remove_items(edit self, container: Value, doubt: Doubt) {
  for source in container.sources {
    if source is :original(route) | :window(route, _) {
      @changed.add((route + [:item(:unsure)], changed_at(doubt.position)))
    }

    (:address(address) | :list(address, _)) = source else continue
    for step in [Step.item(:unsure), :key(:unsure)] {
      route = address.then(step).route
      @objects[address.object].content.write(
        route,
        Value.of(:unknown(doubt)),
        :surely,
        doubt.position,
      )
    }
  }
}

// Slices, arrays and maps. All the items of one are described by a single value, apart from the
// container itself, so that copying a list says nothing of what its items point to.
part of heap

// The length that a number stands for.
pub fn as_extent(number: Value) -> Extent {
  match number.sources.keys() {
    [:zero(_)] => :fixed(0)
    [:count(extent)] => extent
    else => :unsure
  }
}

pub fn length_of(container: Value) -> Value {
  container.map_sources(source => match source {
    :zero(_) => source
    :original(route) => count(extent_of(route))
    :list(_, extent) | :window(_, extent) => count(extent)
    else => :computed
  })
}

pub fn count(extent: Extent) -> Source {
  match extent {
    :fixed(0) => :zero([])
    :fixed(_) | :of_original(_) => :count(extent)
    :unsure | :part => :computed
  }
}

fn extent_of(original: Route) -> Extent {
  if routes.is_definite(original) { :of_original(original) } else { :unsure }
}

// Returns a slice of the whole array that `pointer` points to.
pub fn slice_of_array(pointer: Value, length: Int) -> Value {
  pointer.map_sources(source => match source {
    :original(route) => :window(route + [:target], :fixed(length))
    :into_original(route) => :window(route, :fixed(length))
    :address(address) => :list(address, :fixed(length))
    else => source
  })
}

// `high` is none for `list[low:]`. The result has the same array behind it.
pub fn reslice(list: Value, low: Value, high: Value?) -> Value {
  is_whole = as_extent(low) == :fixed(0)
    and (high is none or high is some(end) and as_extent(end).is_sure() and end == length_of(list))

  if is_whole { return list }
  list.map_sources(source => match source {
    :original(route) | :window(route, _) => :window(route, :part)
    :list(address, _) => :list(address, :part)
    else => source
  })
}

// Returns a pointer to items of a slice. `choose` is given the slice's length, if the slice is
// known to be all of its array, and says which items are meant.
pub fn Heap.item_pointer(self, list: Value, choose: fn(Extent) -> Index) -> Value {
  Value.of_all(list.sources.filter_map(source => match source {
    :original(route) => :into_original(route + [:item(choose(extent_of(route)))])
    :window(route, extent) => :into_original(route + [:item(choose(extent))])
    :list(address, extent) => {
      is_current = extent == :part or (@extent_at(address) else extent) == extent
      :address(address.then(:item(choose(if is_current { extent } else { :unsure }))))
    }
    :foreign(_) | :unknown(_) => source
    else => none
  }))
}

// This is none for an array that's a variable, a field or an item.
fn Heap.extent_at(self, address: Address) -> Extent? {
  if address.route.is_empty() { @objects[address.object].extent } else { none }
}

pub fn Heap.items_of(self, list: Value) -> Value {
  of_nil = list.sources.filter_map(source => if source is :zero(known) {
    Source.absent(known)
  } else {
    none
  })

  pointer = @item_pointer(list, extent => if extent == :part { :unsure } else { :all })
  @load(pointer).either(Value.of_all(of_nil))
}

// Returns a pointer to a map's keys or items, which `step` names.
pub fn entry_pointer(map: Value, step: Step) -> Value {
  inner_pointer(
    map.map_sources(source => {
      if source is :original(route) { :into_original(route) } else { source }
    }),
    step,
  )
}

pub fn new_list(take items: Value, take extent: Extent) -> Object {
  held = if extent == :fixed(0) { Value.of(:absent([])) } else { items }
  Object { content: Value.holding(held), extent }
}

pub fn new_map() -> Object { Object { content: Value.holding(Value.of(:absent([]))) } }

// Go's `copy`.
pub fn Heap.copy_items(edit self, to: Value, from: Value, here: Position) {
  if as_extent(length_of(to)) == :fixed(0) { return }
  length = as_extent(length_of(from))
  pointer =
    @item_pointer(to, extent => if length.is_sure() and extent == length { :all } else { :unsure })
  @store(pointer, @items_of(from), here)
}

// Go's `append(list, more...)`. It may write into the array that `list` has, so the result is only
// a new one, with the id `spare`, if `list` is nil.
pub fn Heap.append(edit self, list: Value, more: Value, spare: ObjectId, here: Position) -> Value {
  items = @items_of(more)
  added = as_extent(length_of(more))
  var results = List<Source>()
  for source in list.sources {
    if @leak_through(source, here) is some(leak) { @let_out(items, leak) }
    results.push(match source {
      :zero(_) => {
        @objects[spare] = new_list(items, added)
        :list(Address { object: spare }, added)
      }
      :list(address, extent) if @extent_at(address) is some(before) => {
        after: Extent = if before == :fixed(0) { added } else { :unsure }
        @objects[address.object].content.add_items(items)
        @objects[address.object].extent = after
        :list(address, if extent == :part { :part } else { after })
      }
      :list(_, _) => {
        doubt = Doubt { position: here, reason: "an append to a slice of an array" }
        @let_out(Value.of(source).either(items), Leak { doubt })
        :unknown(doubt)
      }
      :original(route) | :window(route, _) => :window(route, :unsure)
      else => source
    })
  }

  Value.of_all(results)
}

// Go's `delete` and `clear`, after which there's no telling which items are left.
pub fn Heap.remove_items(edit self, container: Value, doubt: Doubt) {
  for source in container.sources {
    (:address(address) | :list(address, _)) = source else continue
    route = address.route + [:item(:unsure)]
    @objects[address.object].content.write(
      route,
      Value.of(:unknown(doubt)),
      :surely,
      doubt.position,
    )
  }
}

// What's converted is still from the same place in the original. It isn't the very same value, so a
// test of it shows nothing about that place: uint8(256) is zero.
part of heap

// A number of another type.
pub fn converted(value: Value) -> Value { Value.of_all(value.sources.map(converted_source)) }

fn converted_source(source: Source) -> Source {
  claim result.origin() == source.origin()

  match source {
    :original(route) => :converted(route)
    :number(_) | :foreign(Doubt { is_imported_name: true, .. }) => :constant
    :count(_) => :computed
    :position(_, _) => :index
    else => source
  }
}

// The items of a list that's made from a string. `current` are the items that loops are at.
pub fn characters(text: Value, current: [Route]) -> Value {
  Value.of_all(
    text.tally_of_computed(current) + text.sources.keys().flat_map(source => match source {
      :zero(known) => [Source.absent(known)]
      :constant => [:extra(source), :absent([])]
      else => [converted_source(source)]
    })
  )
}

// The string that a list of bytes or runes spells.
pub fn Heap.text_of(self, list: Value) -> Value {
  delegated = list.sources.keys().filter(source => source is :delegated(_, _))
  items = @items_of(list).without_tally().sources.keys()
    + delegated.filter_map(each => each.inner(:item(:all)))
  if items.is_empty() { return Value {} }
  if items is [:absent(known)] { return Value.of(:zero(known)) }
  if items.all(item => item.is_nothing_or_constant()) { return Value.of(:constant) }

  // Setting or adding a few characters is a computation, unless they may be all that there is.
  may_be_empty = items.any(item => item is :absent(_))
  Value.of_all(items.map(item => match item {
    :extra(_) if may_be_empty => :constant
    :zero(_) | :absent(_) | :extra(_) | :number(_) | :unknown(_) => :computed
    else => converted_source(item)
  }))
}

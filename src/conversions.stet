// What's converted is still from the same place in the original. It isn't the very same value, so a
// test of it shows nothing about that place: uint8(256) is zero.
part of heap

// A number of another type.
pub fn converted(value: Value) -> Value { value.derive(source => converted_source(source)) }

fn converted_source(source: Source) -> Source {
  claim result.origin() == source.origin()

  match source {
    :original(route) => :converted(route)
    :number(_) | :foreign(Doubt { is_imported_name: true, .. }) => :constant
    :count(_) => :computed
    :position(_, _) => :index
    else => source
  }
}

// The items of a list that's made from a string. `current` are the items that loops are at.
pub fn characters(text: Value, current: [Route]) -> Value {
  items = text.derive(source => match source {
    :zero(known) => :absent(known)
    :constant => :extra(source)
    else => converted_source(source)
  })

  lack: List<Source> = if text.sources.has(:constant) { [:absent([])] } else { [] }
  tallies.tallied_at_once(Value {}, text, current).either(items.with_sources(lack))
}

// The string that a list of bytes or runes spells.
pub fn Heap.text_of(self, list: Value) -> Value {
  items = tallies.untallied(@items_of(list))
  delegated = list.sources.filter_map(source => {
    if source is :delegated(_, _) { source.inner(:item(:all)) } else { none }
  })

  if delegated.is_empty() {
    if items.is_empty() { return Value {} }
    if items.only_source() is some(:absent(known)) { return Value.of(:zero(known)) }
    if items.is_all(item => item.is_nothing_or_constant()) { return Value.of(:constant) }
  }

  // Setting or adding a few characters is a computation, unless they may be all that there is.
  may_be_empty = items.absence() is not none
  text = items.derive(item => match item {
    :extra(_) if may_be_empty => :constant
    :zero(_) | :absent(_) | :extra(_) | :number(_) | :unknown(_) => :computed
    else => converted_source(item)
  })

  text.with_sources(delegated)
}

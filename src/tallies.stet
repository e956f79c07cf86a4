// What's kept beside a computed value: what it was derived from, and in a container, a tally of
// which items of the original's it was stored for. computed.stet says why.
part of values

// Whether, in a number or a string, it's neither a constant nor traced to the original.
pub fn Source.is_computed(self) -> Bool {
  self is :computed | :answer(_, _) | :argument(_) | :count(_) | :foreign(_)
}

// Whether it only keeps track of a container's computed items, and says nothing of any one item.
pub fn Source.is_tally(self) -> Bool {
  self is :stored_for(_) or self is :absent(known) and facts.is_started(known)
}

pub fn Value.without_tally(take self) -> Value {
  claim result.keeps_originals(self)

  Value { ..self, sources: @sources.filter(source => not source.is_tally()) }
}

// What a value that's computed from a source is derived from. A number or a string only matters if
// it's in an item. An index or a length has none of an item's contents, but it changes with them.
pub fn Source.input(self) -> Route? {
  route = match self {
    :derived(input) => return input
    :position(loop_id, _) => [Step.somewhere, :item(:current(loop_id))]
    :count(:of_original(measured)) => [Step.somewhere] + measured
    else => try @origin()
  }

  if route.any(step => step is :item(_) | :key(_)) { route } else { none }
}

// A foreign list that's only chosen where the original's is empty counts as derived from that.
fn Value.chosen_by(self, known: [Fact], other: Value) -> List<Source> {
  is_chosen = @sources.any(source => source is :foreign(_) and not other.sources.has(source))
  if not is_chosen { return [] }
  known.filter_map(fact => {
    route = copy (try fact.route())
    if other.sources.has(:original(route)) { :derived(route) } else { none }
  })
}

// The tally of a list whose items are computed all at once, from this string or foreign list.
pub fn Value.tally_of_computed(self, current: [Route]) -> List<Source> {
  if not @sources.any(source => source.is_computed()) { return [] }
  known = facts.filled(current) + facts.computed_from(@sources.filter_map(source => source.input()))
  current.map(route => Source.stored_for(route)) + [:absent(known)]
}

// A container that a loop has been giving computed items lacks the next one, until that's stored.
pub fn Value.await_computed(edit self, loop_id: LoopId) {
  edit items = @parts.get(:items) else return
  for source in items.sources.keys() {
    :stored_for(route) = source else continue
    if route.last() != :item(:earlier(loop_id)) { continue }
    stale = facts.matching([route])
    items.sources = Set.of(items.sources.map(each => match each {
      :absent(known) => :absent(known.filter(fact => not stale.has(fact)))
      else => each
    }))
  }
}

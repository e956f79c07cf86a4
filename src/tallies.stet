// A container's tally of the computed items that it's been given. computed.stet says why.
part of values

// Whether it only keeps track of a container's computed items, and says nothing of any one item.
pub fn Source.is_tally(self) -> Bool { self is :absent(known) and facts.is_started(known) }

pub fn Value.without_tally(take self) -> Value {
  claim result.keeps_originals(self)

  var plain = Value { ..self, sources: @sources.filter(source => not source.is_tally()) }
  plain.notes.retain(note => note is not :stored_for(_))
  plain
}

// The items of a list, with their tally if they're computed all at once from `whole`, which is a
// string or a foreign list.
pub fn Value.tallied_at_once(take self, whole: Value, current: [Route]) -> Value {
  claim result.keeps_originals(self)

  if not whole.sources.any(source => source.is_computed()) { return self }
  var items = @with_sources([:absent(facts.filled(current) + facts.computed_from(whole.inputs()))])
  items.add_notes(current.map(route => :stored_for(route)))
  items
}

// A container that a loop has been giving computed items lacks the next one, until that's stored.
pub fn Value.await_computed(edit self, loop_id: LoopId) {
  edit items = @parts.get(:items) else return
  for route in items.notes.stored_for() {
    if route.last() != :item(:earlier(loop_id)) { continue }
    stale = facts.matching([route])
    items.sources = Set.of(items.sources.map(each => match each {
      :absent(known) => :absent(known.filter(fact => not stale.has(fact)))
      else => each
    }))
  }
}

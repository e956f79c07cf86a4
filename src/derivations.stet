// Keeps a value's notes with it as it's taken apart, converted and joined to others.
part of values

// Whether, in a number or a string, it's neither a constant nor traced to the original.
pub fn Source.is_computed(self) -> Bool {
  self is :computed | :answer(_, _) | :argument(_) | :count(_) | :foreign(_)
}

// What a value that's computed from a source is worked out from. A number or a string only matters
// if it's in an item. An index or a length has none of an item's contents, but it changes with
// them.
pub fn Source.input(self) -> Route? {
  route = match self {
    :position(loop_id, _) => [Step.somewhere, :item(:current(loop_id))]
    :count(:of_original(measured)) => [Step.somewhere] + measured
    else => try @origin()
  }

  if route.any(step => step is :item(_) | :key(_)) { route } else { none }
}

// The same, for a whole value.
pub fn Value.inputs(self) -> List<Route> {
  @sources.filter_map(source => source.input()) + @notes.inputs()
}

pub fn Value.note_inputs(edit self, inputs: [Route]) {
  @add_notes(inputs.map(route => :input(route)))
}

pub fn Value.add_notes(edit self, more: [Note]) {
  claim identical(self, Value { ..old self, notes: @notes })

  if more.is_empty() { return }
  turn = turn_after(@sources.keys())
  for note in more { @notes.add(note, turn) }
}

// The notes that came before one of the value's sources.
pub fn Value.notes_before(self, source: Source) -> List<Note> {
  if @notes.is_empty() { [] } else { @notes.before(@sources.position(source) else return []) }
}

// The turn of a note that follows these sources. `tidied` keeps three kinds last, so they don't
// count.
fn turn_after(sources: [Source]) -> Size {
  counted = sources.count(source => not is_kept_last(source))
  if counted <= 1 { counted } else { Set.of(sources).count(source => not is_kept_last(source)) }
}

fn is_kept_last(source: Source) -> Bool { source is :zero(_) | :absent(_) | :truth(_, _) }

// The notes for a value that has the sources `ahead`, and then what `change` makes of this one's.
fn Value.notes_after(self, ahead: [Source], change: fn(Source) -> Source?) -> Notes {
  if @notes.is_empty() { return Notes() }
  var moved = copy @notes
  sources = @sources.keys()
  moved.change_turns(turn => turn_after(ahead + sources.first_items(turn).filter_map(change)))
  moved
}

// Another value, such as a field of this one or a pointer into it, whose sources are what `change`
// makes of these. It has the same inputs, but it isn't the item that was stored.
pub fn Value.derive(self, change: fn(Source) -> Source?) -> Value {
  var kept = @notes_after([], change)
  kept.retain(note => note is :input(_))
  Value { sources: tidied(@sources.filter_map(change)), notes: kept }
}

// The same, where `made` has a whole value for each of the sources.
pub fn Value.derive_any(self, made: [Value]) -> Value {
  claim every value in made { result.keeps_originals(value) }

  if not @notes.has_inputs() { return any_of(made) }
  var joined = Value {}
  for at, value in made { joined = @with_inputs_before(at, joined).either(value) }
  @with_inputs_before(made.size, joined)
}

fn Value.with_inputs_before(self, position: Int, take joined: Value) -> Value {
  claim result.keeps_originals(joined)

  var inputs = Value {}
  inputs.add_notes(@notes.before(position).filter(note => note is :input(_)))
  if inputs.is_empty() { joined } else { joined.either(inputs) }
}

// A foreign list that's only chosen where the original's is empty counts as worked out from that.
fn Value.chosen_by(self, known: [Fact], other: Value) -> List<Route> {
  is_chosen = @sources.any(source => source is :foreign(_) and not other.sources.has(source))
  if not is_chosen { return [] }
  known
    .filter_map(fact => fact.route().map(route => copy route))
    .filter(route => other.sources.has(:original(route)))
}

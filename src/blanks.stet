// A blank, such as `None{}`, has nothing in it to show where it's from. In an interface its type is
// all that it says, so it's kept with what's been found out about the original's types.
part of follow

fn Follower.box(edit self, site: Site, type_id: TypeId, take content: Value) -> Value {
  var blanks = Map<TypeId, Choice>()
  if sharing.is_blank(@package, type_id) {
    blanks[type_id] = Choice { boxed: @state.facts + @shown_by(content, type_id) }
  }

  Value { ..Value.of(:boxed(type_id, @allocate(site, Object { content }))), blanks }
}

// A value that was taken out of one of the original's interfaces shows which type that holds.
fn Follower.shown_by(self, content: Value, type_id: TypeId) -> List<Fact> {
  may_have_failed = content.sources.any(
    source => source is :zero(known) and not known.any(fact => fact.is_emptiness())
  )
  if may_have_failed { return [] }
  name = @package.types[type_id].name.trim_prefix("*")
  @state.heap.sources_within(content).filter_map(source => {
    (interface, held) = try routes.to_interface(try source.origin())
    if held.trim_prefix("*") == name { :holds(interface, [type_id]) } else { none }
  })
}

// Goes on along the paths where an interface holds a type, and returns the state of the others.
fn Follower.split_at_type(edit self, value: Value, type_id: TypeId, interface: TypeId) -> State {
  (may_hold, may_not) = heap.may_hold(value, type_id)
  var otherwise = State { ..@state, is_reached: @state.is_reached and may_not }
  if not may_hold { @state.is_reached = false }
  @state.facts = facts.refined(@state.facts, types_if_blank(value, type_id))

  route = @state.heap.interface_behind(value) else return otherwise
  left = facts.types_left(otherwise.facts, at => at == route)
  if (left else sharing.all_held_by(@package, interface)) is some(types) {
    rest = Fact.holds(route, types.filter(other => other != type_id))
    otherwise.facts = facts.refined(otherwise.facts, [rest])
  }

  @state.facts = facts.refined(@state.facts, [:holds(route, [type_id])])
  otherwise
}

// A blank that's found in one of the method's own interfaces shows what it did when it was put
// there.
fn types_if_blank(value: Value, type_id: TypeId) -> List<Fact> {
  if not value.is_all(source => source is :zero(_) | :boxed(_, _)) { return [] }
  known = value.choice_of(type_id).known() else return []
  facts.about_types(facts_if_zero(:zero(known)), [])
}

// The bool that a condition gives, which shows as much about types as the condition does.
fn Follower.answer(edit self, condition: Condition) -> Value {
  before = copy @state.facts
  if_false = @split(condition)
  answer = Source.answer(
    facts.about_types(@state.facts, before),
    facts.about_types(if_false.facts, before),
  )
  if_true = replace(edit @state, if_false)
  @state.join(if_true)
  @compute([]).map_sources(source => if source is :computed { answer } else { source })
}

fn types_if_true(value: Value) -> List<Fact> {
  facts.in_all(value.sources.filter_map(source => match source {
    :zero(_) => none
    :truth(_, known) | :answer(known, _) => copy known
    else => List<Fact>()
  }))
}

// Unlike facts_if_zero, this knows that a copier's interface may be nil only if the original's is.
fn Follower.types_if_zero(edit self, value: Value) -> List<Fact> {
  var found = List<List<Fact>>()
  for source in value.sources {
    match source {
      :answer(_, known) => found.push(known)
      :delegated(call, [])
        if routes.is_definite(call.origin) and @is_nil_only_for_nil(call.copier) =>
          found.push([:holds(call.origin, [])])
      _ if could_be_zero(source) => found.push(facts.about_types(facts_if_zero(source), []))
      else => {}
    }
  }

  facts.in_all(found)
}

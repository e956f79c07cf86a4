// Keeps a walk from going round a recursive type for ever.
part of classify

// The places at which a walk has looked into each object or delegated call.
type Entries { places: Map<Entrance, Map<Route, Declared?>> = Map() }
  claim every _, entered in @places {
    every field: Declared? { entered.values().count(each => each == field) <= 2 }
  }

// How many times the walk has looked into one, at most.
spec fn Entries.used(self) -> Int { @places.values().sum(entered => 1 + entered.size) }

// Only these can lead a walk back to where it has been.
spec fn is_reference(source: Source) -> Bool {
  source is :address(_) | :list(_, _) | :boxed(_, _) | :delegated(_, _)
}

data Entrance {
  copier: Copier,
  source: Source,
  type_id: TypeId,
  is_frozen: Bool,
  is_marked: Bool,
  is_shallow: Bool,

  // A call has this, since its result decides the field's own verdict. So has a pointer that a call
  // returns to a marked field. It may be a misplaced call's, whose nil would fault any other field.
  field: Declared?,
}

fn Visit.entrance(self, take source: Source, is_marked: Bool) -> Entrance {
  is_returned = source is :address(_) and not @calls.is_empty()
  Entrance {
    copier: @context.copier,
    type_id: @spot.type_id,
    is_frozen: @spot.is_frozen,
    is_marked,
    is_shallow: @is_shallow,
    field: if source is :delegated(_, _) or is_marked and is_returned { @declared } else { none },
    source,
  }
}

// What's been judged outside a marked field has been judged well enough for the inside of one.
fn Entries.has_met(self, visit: Visit, source: Source) -> Bool {
  @places.has(visit.entrance(source, visit.spot.is_marked))
    or @places.has(visit.entrance(source, false))
}

// An object can be the right one for only one place, so it's looked into again at another. Two for
// each declared field are enough to find one that's wrong.
fn Entries.admit(edit self, visit: Visit, source: Source) -> Bool {
  // Nothing is passed over the first time that it's met.
  claim result or is_reference(source) and (old self).has_met(visit, source)
  claim @used() >= (old self).used() + if result and is_reference(source) { 1 } else { 0 }
  claim every key, _ in @places { (old @places).has(key) or key.source == source }

  if object_of(source) is none and source is not :delegated(_, _) { return true }
  key = visit.entrance(source, visit.spot.is_marked)
  is_first = not @has_met(visit, source)
  edit places = @places.get_or_insert(key, Map())
  if visit.spot.matching == :by_name { return is_first }

  place = visit.spot.route
  if places.has(place) or places.count((_, field) => field == visit.declared) == 2 { return false }
  places[place] = visit.declared
  true
}

// The sources that a visit is to look into.
fn Entries.admitted(edit self, visit: Visit, sources: Set<Source>) -> Set<Source> {
  claim every source in result { sources.has(source) }
  claim every source in sources {
    result.has(source) or is_reference(source) and (old self).has_met(visit, source)
  }

  claim @used() >= (old self).used()
  claim if any source in result { is_reference(source) } { @used() > (old self).used() }

  var kept = Set<Source>()
  for source in sources {
    invariant every each in kept { sources.has(each) }
    invariant every key, _ in @places { (old @places).has(key) or not _rest.has(key.source) }
    invariant every each in sources {
      _rest.has(each) or kept.has(each) or is_reference(each) and (old self).has_met(visit, each)
    }

    invariant @used() >= (old self).used()
    invariant if any each in kept { is_reference(each) } { @used() > (old self).used() }

    if @admit(visit, source) { kept.add(source) }
  }

  kept
}

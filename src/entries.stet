// Keeps a walk from going round a recursive type for ever.
part of classify

// The places at which a walk has looked into each object or delegated call.
type Entries { places: Map<Entrance, Map<Route, Declared?>> = Map() }

data Entrance {
  copier: Copier,
  source: Source,
  type_id: TypeId,
  is_frozen: Bool,
  is_shallow: Bool,
  field: Declared?,  // Only a call has this, since its result decides the field's own verdict.
}

fn Visit.entrance(self, take source: Source) -> Entrance {
  Entrance {
    copier: @context.copier,
    type_id: @spot.type_id,
    is_frozen: @spot.is_frozen,
    is_shallow: @is_shallow,
    field: if source is :delegated(_, _) { @declared } else { none },
    source,
  }
}

// An object can be the right one for only one place, so it's looked into again at another. Two for
// each declared field are enough to find one that's wrong.
fn Entries.admit(edit self, visit: Visit, source: Source) -> Bool {
  if object_of(source) is none and source is not :delegated(_, _) { return true }
  key = visit.entrance(source)
  is_first = not @places.has(key)
  edit places = @places.get_or_insert(key, Map())
  if visit.spot.matching == :by_name { return is_first }

  place = visit.spot.route
  if places.has(place) or places.count((_, field) => field == visit.declared) == 2 { return false }
  places[place] = visit.declared
  true
}

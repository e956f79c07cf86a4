// Whether what the copy has at a spot came from the same place in the original.
part of judge

// How closely a source's route has to match the spot's.
pub type Matching =
  | exactly
  | along_chain  // One object stands for many nodes of a linked list, which a loop has copied.
  | by_name      // A value around this one has been judged as a whole, or at its own place.

// A value that a spot is inside, with the sources and the notes of all its parts.
pub data Holder { type_id: TypeId, sources: List<Source>, notes: List<Note> }

pub fn holder(type_id: TypeId, value: Value) -> Frozen<Holder> {
  Frozen.of(Holder { type_id, sources: value.all_sources(), notes: value.all_notes() })
}

// Whether what a call makes can be judged by routes that start at the copier's own type.
fn Spot.starts_anew_in(self, call: Delegation) -> Bool {
  call.keeps_shape and @scalars_for(call).is_empty()
}

// The spot as a delegated call's copier sees it. `route` is from the call's result.
pub fn Spot.in_copier(self, package: Package, call: Delegation, route: Route) -> Spot {
  passed =
    call.scalars.flat_map(((at, source)) => @doubts_about(source).map(doubt => (at, copy doubt)))
  doubts = Set.of(passed).keys()
  constants = call.scalars.filter(each => @is_stand_in(each.1)).map(each => each.0)
  if not @starts_anew_in(call) {
    scalars = @scalars_for(call)
    return Spot { ..self, given: @given + call.origin, scalars, doubts, constants }
  }

  parameter = package.functions[call.copier.function].parameters[call.copier.parameter]
  root = package.types[package.without_pointer(parameter.type_id)].name
  Spot { ..self, root, route, given: [], scalars: [], doubts, constants }
}

fn Spot.doubts_about(self, source: Source) -> List<Doubt> {
  match source {
    :unknown(doubt) => [doubt]
    :argument(parameter) => @doubts.filter(each => each.0 == parameter).map(each => each.1)
    else => []
  }
}

// Whether a source is a constant that the copy has in place of what the original has.
fn Spot.is_stand_in(self, source: Source) -> Bool {
  match source {
    :truth(bools, _) => not bools.any(route => @is_own_place(route))
    :argument(parameter) => @constants.has(parameter)
    :function(_) => true
    else => source.is_constant()
  }
}

// Whether a marked field that has this source counts as reset. Besides nothing and a constant, that
// takes in an index, and what can only be seen to be a constant at the spot.
fn Spot.is_filler(self, shape: Shape, source: Source) -> Bool {
  match source {
    :function(_) => true
    :foreign(doubt) => doubt.is_imported_name and shape is :scalar
    :argument(_) => @doubts_about(source).all(doubt => doubt.is_about_zero)
    else => source.is_nothing_or_constant() or source.is_index()
  }
}

pub fn Spot.is_item(self) -> Bool { routes.outline(@route) is [.., :item(_) | :key(_)] }

fn Spot.is_own_place(self, route: [Step]) -> Bool {
  if @matching == :exactly { @is_at(@given + route) } else { @is_named(@given + route) }
}

// Whether a note says that the spot's items were stored for just some of the original's.
pub fn Spot.is_for_only_some(self, note: Note) -> Bool {
  note is :stored_for(route) and routes.is_partial(route) and @is_own_place(route)
}

fn Spot.scalars_for(self, call: Delegation) -> List<(Size, Route)> {
  call.scalars.flat_map(((at, source)) => @origins_of(source).map(origin => (at, copy origin)))
}

// Where in the original a source may be from, by routes that start where the spot's does.
pub fn Spot.origins_of(self, source: Source) -> List<Route> {
  match source {
    :original(route) | :converted(route) | :into_original(route) | :window(route, _) => [
      @given + route,
    ]
    :delegated(call, route) if call.keeps_shape => [@given + call.origin + route]
    :argument(parameter) => @scalars.filter(each => each.0 == parameter).map(each => each.1)
    else => []
  }
}

// The same, for claims.
spec fn traced_to(spot: Spot, source: Source) -> [[Step]] {
  match source {
    :original(route) | :converted(route) | :into_original(route) | :window(route, _) => [
      spot.given + route,
    ]
    :delegated(call, route) => if call.keeps_shape {
      [spot.given + call.origin + route]
    } else {
      []
    }
    :argument(parameter) => spot.scalars.filter(each => each.0 == parameter).map(each => each.1)
    else => []
  }
}

// A field of another name is the wrong place, however loosely the spot is matched.
spec fn is_wrong_place(spot: Spot, origin: [Step]) -> Bool {
  if spot.matching == :by_name {
    origin.last_where(step => step is :field(_)) is some(other)
      and spot.route.last_where(step => step is :field(_)) is some(own)
      and other != own
  } else {
    spot.matching == :exactly and routes.place_of(origin) != routes.place_of(spot.route)
  }
}

spec fn is_from_elsewhere(spot: Spot, source: Source) -> Bool {
  any origin in traced_to(spot, source) { is_wrong_place(spot, origin) }
}

spec fn is_own(spot: Spot, source: Source) -> Bool {
  source is :original(route) | :converted(route)
    and routes.place_of(spot.given + route) == routes.place_of(spot.route)
}

// A field that's filled from another on any path, as in `Height: d.Width`, hasn't been copied.
pub fn misplaced(spot: Spot, sources: [Source]) -> Finding? {
  claim if result is some(finding) { finding.verdict != :fresh }
  claim if result is none {
    every source in sources { not is_from_elsewhere(spot, source) }
  }

  claim if spot.matching == :exactly
      and spot.route.all(step => step is not :holding(_))
      and sources.all(source => is_own(spot, source)) {
    result is none
  }

  origins = sources.flat_map(source => spot.origins_of(source))
  prove every source in sources {
    every origin in traced_to(spot, source) {
      any each in origins { each == origin }
    }
  }

  goes_by_name = match spot.matching {
    :exactly => false
    :along_chain =>
      origins.any(origin => origin.has(:somewhere)) and origins.any(origin => spot.is_at(origin))
    :by_name => true
  }

  origins
    .filter(origin => not (if goes_by_name { spot.is_named(origin) } else { spot.is_at(origin) }))
    .map(origin => filled_from(spot, origin))
    .max_by(finding => finding.verdict.rank)
}

fn Spot.is_at(self, origin: [Step]) -> Bool {
  routes.outline(origin) == routes.outline(@route)
    and not routes.differ_in_type([Step.holding(@root)] + origin, @route)
}

fn Spot.is_named(self, origin: [Step]) -> Bool {
  own = @route.last_where(step => step is :field(_)) else return true
  other = origin.last_where(step => step is :field(_)) else return true
  own == other
}

fn filled_from(spot: Spot, origin: [Step]) -> Finding {
  claim result.verdict != :fresh

  (other_owner, other) = routes.last_field(origin) else ("", "")
  is_beside = routes.last_field(spot.route) is some((owner, name))
    and owner == other_owner
    and other != name
    and other != ""

  if not is_beside {
    path = routes.text(routes.to_last_field(origin))
    return found(:unknown, instead("{spot.root}{path}"))
  }

  // A container that's filled from another may be an index that's built afresh.
  is_plain = routes.outline(spot.route).last() is some(:field(_))
  found(if is_plain { :omitted } else { :unknown }, instead(other.trim_prefix(".")))
}

pub fn instead(source: Str) -> Text { "it's filled from {source} instead" }

// The source's object is one that the spot is inside, or has just what a struct around the spot
// has.
pub spec fn leads_to_holder(package: Package, heap: Heap, spot: Spot, source: Source) -> Bool {
  object_of(source) is some(id) and any outer in spot.holders {
    if package.types.get(outer.type_id)?.shape is some(:record(_) | :array(_, _)) {
      heap.objects.get(id) is some(object) and every inner in object.content.all_sources() {
        inner is :zero(_) | :absent(_) or outer.sources.has(inner)
      }
    } else {
      any own in outer.sources { object_of(own) == id }
    }
  }
}

// Whether a source leads back to the copy, or points into a part of it that the spot is inside, as
// a child's pointer to its parent does.
pub fn is_link(package: Package, heap: Heap, spot: Spot, source: Source) -> Bool {
  claim if result { leads_to_holder(package, heap, spot, source) }

  id = object_of(source) else return false
  place = routes.outline(spot.route)
  is_pointer = package.types[spot.type_id].shape is :pointer(_)
  starts = List.filled_by(place.size, at => at).filter(at => is_pointer or at == 0)

  // A child may point to itself too, but it has its contents from this place. The search for the
  // way back is the slowest test, so it's last.
  spot.holders.any(outer => leads_to(package, heap, spot, source, outer))
    and not spot.any_is_from(heap.objects[id].content.all_sources(), place)
    and heap.leads_back(source, place, starts)
}

// Whether a source refers to the same object as a holder does. A struct or an array may have been
// returned by value from the variable that's pointed to, so it goes by its type and its contents.
fn leads_to(package: Package, heap: Heap, spot: Spot, source: Source, outer: Holder) -> Bool {
  if package.types[outer.type_id].shape is not :record(_) | :array(_, _) {
    return outer.sources.any(own => object_of(own) == object_of(source))
  }

  (:address(address) | :list(address, _)) = source else return false
  if address.route.is_empty() and package.types[spot.type_id].shape != :pointer(outer.type_id) {
    return false
  }

  content = heap.objects[address.object].content
  content.all_sources().all(inner => inner.is_nothing() or outer.sources.has(inner))
    and content.all_notes().all(note => outer.notes.has(note))
}

// A test of some other place only counts where the spot isn't matched exactly, or where the value
// is filled from that place too, which is then the slip. A container's having some computed item
// never counts, and nor does a test of a type.
spec fn may_excuse(heap: Heap, spot: Spot, value: Value, fact: Fact) -> Bool {
  (:nil(route)
    | :empty(route)
    | :nothing_left(route)
    | :tally(:one_for_each(route) | :one_unless_nil(route))) = fact else return false
  tested = routes.place_of(routes.place_of(spot.given) + routes.place_of(route))
  routes.is_whole(route)
    or tested.is_prefix_of(routes.place_of(spot.route + [:item(:all)]))
    or spot.matching != :exactly
    or any source in heap.sources_within(value) {
      any origin in traced_to(spot, source) { tested.is_prefix_of(routes.place_of(origin)) }
    }
}

// Whether the facts say that the original has nothing to copy to a place at or next to the spot.
fn Spot.excuses(self, heap: Heap, value: Value, known: [Fact], place: [Step]) -> Bool {
  claim if result and routes.place_of(place).is_prefix_of(routes.place_of(@route + [:item(:all)])) {
    any fact in known { may_excuse(heap, self, value, fact) }
  }

  tail = routes.from_last_field(routes.outline(place))
  known.any(fact => {
    if fact is :tally(tally) { return @is_filled(tally, place) }
    (:nil(route) | :empty(route) | :nothing_left(route)) = fact else return false
    empty = routes.outline(@given) + routes.outline(route)
    if routes.is_whole(route) { return true }

    // A pointer to a zero isn't nil.
    is_behind = routes.final_targets(route).size > routes.final_targets(place).size
    if is_behind and routes.outline(place).size <= empty.size { return false }
    if routes.is_within(place, empty) { return true }
    if tail is none or routes.from_last_field(empty) != tail { return false }

    // If the value is filled from the namesake too, that's the slip to report.
    @matching != :exactly or @any_is_from(heap.sources_within(value), empty)
  })
}

// Whether a tally says that a computed item was stored for each of those at the spot. The place is
// their container, or the spot itself if nil ones may be dropped.
fn Spot.is_filled(self, tally: Tally, place: [Step]) -> Bool {
  claim if result { tally is :one_for_each(_) | :one_unless_nil(_) }
  claim if result
      and @matching == :exactly
      and tally is :one_for_each(route) | :one_unless_nil(route) {
    routes.place_of(routes.place_of(@given) + routes.place_of(route)) == routes.place_of(place)
  }

  counted = match tally {
    :one_for_each(container) if place != @route => container
    :one_unless_nil(items) if place == @route => items
    else => return false
  }

  filled = routes.outline(routes.outline(@given) + routes.outline(counted))
  own = routes.outline(place)
  is_namesake = routes.from_last_field(filled) == routes.from_last_field(own)
  filled == own or @matching != :exactly and is_namesake
}

// Whether the original has nothing at the spot, or can't have any type there but the blank's.
fn Spot.allows_blank(
  self,
  package: Package,
  heap: Heap,
  value: Value,
  known: [Fact],
  blank: TypeId,
) -> Bool {
  claim if result and known.is_empty() {
    routes.is_whole(@route) or sharing.is_alone_in(package, blank, @type_id)
  }

  name = package.types[package.without_pointer(blank)].name
  left = facts.types_left(known, route => @is_own_place(route))
  routes.is_whole(@route) and (@root == name or @root == name.cut('[').0)
    or sharing.is_alone_in(package, blank, @type_id)
    or left is some(types) and sharing.are_only(package, types, blank)
    or @excuses(heap, value, known.filter(fact => fact.is_emptiness()), @route)
}

fn Spot.any_is_from(self, sources: [Source], place: [Step]) -> Bool {
  claim if result {
    any source in sources {
      any origin in traced_to(self, source) {
        routes.place_of(place).is_prefix_of(routes.place_of(origin))
      }
    }
  }

  sources.any(source => @origins_of(source).any(origin => routes.is_within(origin, place)))
}

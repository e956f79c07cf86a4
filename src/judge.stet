// The verdict on one place in a copy, from where its value may have come. It doesn't look inside
// the value, which classify.stet does.
part places

import ./facts { Fact, Kind }
import ./go_source { Doubt, Package, Shape, TypeId }
import ./heap { Heap, Leak, object_of }
import ./report { Finding, Verdict }
import ./routes { Route, Step }
import ./sharing { verdict_if_assigned }
import ./values { Address, Delegation, Source, Value }

pub data Spot {
  type_id: TypeId,
  root: Text,  // the name of the type that the routes start at
  route: Route = [],  // in the copy
  given: Route = [],  // in the original, to what was passed to the function that fills the spot
  scalars: List<(Size, Route)> = [],  // the same for its other parameters, by their positions
  doubts: List<(Size, Doubt)> = [],  // those of them that may be given something empty or unknown
  constants: List<Size> = [],  // those that may be given a constant
  holders: List<Frozen<Holder>> = [],  // what it's inside, from the function's result on
  matching: Matching = :exactly,
  is_frozen: Bool = false,   // It's inside a value whose type is declared unchanging.
  is_marked: Bool = false,   // It's at or inside a field that's marked as no part of a snapshot.
  is_partial: Bool = false,  // It's inside items that were stored for just some of the original's.
}

const only_some = "can't tell that all the items are copied"
const not_all = "the items aren't all copied"
const left_empty = "the copy leaves it empty"
const may_be_empty = "the copy may leave it empty"
const has_constant = "the copy has a constant instead"

fn found(verdict: Verdict, take reason: Text = "") -> Finding {
  Finding { field: "", verdict, reason }
}

fn doubted(doubt: Doubt) -> Finding {
  found(:unknown, "can't follow {doubt.reason} at {doubt.position.file}:{doubt.position.line}")
}

// Who else has got hold of an object that the method made.
spec fn leak_of(heap: Heap, source: Source) -> Leak? {
  (:address(address) | :list(address, _) | :boxed(_, address)) = source else return none
  (try heap.objects.get(address.object)).leak
}

spec fn may_be_partial(source: Source) -> Bool {
  match source {
    :list(_, :part) | :window(_, :part) => true
    :original(route) | :converted(route) | :window(route, _) =>
      route.has(:item(:unsure)) or route.has(:key(:unsure))
    :delegated(call, _) => call.origin.has(:item(:unsure))
    else => false
  }
}

spec fn may_fill_field(package: Package, spot: Spot, source: Source) -> Bool {
  match source {
    :number(_) | :constant | :function(_) => false
    :foreign(doubt) =>
      not doubt.is_imported_name or package.types[spot.type_id].shape is not :scalar
    :argument(at) => not spot.constants.has(at)
    :truth(bools, _) => any route in bools { not is_wrong_place(spot, spot.given + route) }
    else => true
  }
}

spec fn may_fill_item(spot: Spot, source: Source) -> Bool {
  match source {
    :number(_) | :constant | :position(_, _) | :index => false
    :truth(bools, _) => any route in bools { not is_wrong_place(spot, spot.given + route) }
    else => true
  }
}

spec fn is_untested_blank(package: Package, spot: Spot, value: Value, source: Source) -> Bool {
  source is :boxed(held, _)
    and value.parts.get(:blank(held)) is some(paths)
    and (any path in paths.sources { path is :absent([]) })
    and not sharing.is_alone_in(package, held, spot.type_id)
}

// It's nothing, or a constant.
pub spec fn is_reset(package: Package, spot: Spot, source: Source) -> Bool {
  match source {
    :zero(_) | :absent(_) | :number(_) | :truth(_, _) | :constant | :function(_) => true
    :foreign(doubt) => doubt.is_imported_name and package.types[spot.type_id].shape is :scalar
    else => false
  }
}

// Returns the worst of the verdicts on `sources`, which are all or some of the value's.
pub fn judge(package: Package, heap: Heap, spot: Spot, value: Value, sources: [Source]) -> Finding {
  spec may_be_shared = spot.is_frozen or verdict_if_assigned(package, spot.type_id) == :fresh
  spec is_shared_or_unknown = result.verdict is :shared | :unknown
  spec is_fresh_unmarked = result.verdict == :fresh and not spot.is_marked

  // Whatever else happens on other paths, a slice, a map or a pointer that's the original's own on
  // one of them is shared.
  claim if not spot.is_frozen and verdict_if_assigned(package, spot.type_id) == :shared {
    every source in sources {
      if source is :original(_) | :window(_, _) { result.verdict == :shared }
    }
  }

  // So is a pointer into the original, and what's been stored in the original.
  claim every source in sources {
    if source is :into_original(_) and not spot.is_frozen { result.verdict == :shared }
  }

  claim every source in sources {
    if leak_of(heap, source) is some(leak) and not may_be_shared {
      if leak.is_to_original { result.verdict == :shared } else { is_shared_or_unknown }
    }
  }

  // What can't be followed is unknown at best.
  claim every source in sources {
    match source {
      :unknown(_) => is_shared_or_unknown
      :argument(at) => every each in spot.doubts {
        if each.0 == at {
          is_shared_or_unknown or spot.is_marked and each.1.is_about_zero
        }
      }
      :foreign(_) => may_be_shared or is_shared_or_unknown
      :delegated(call, route) => if heap.spoiled.has(call.site) or route.has(:somewhere) {
        is_shared_or_unknown
      }
      :original(_) => if verdict_if_assigned(package, spot.type_id) == :unknown {
        spot.is_frozen or is_shared_or_unknown
      }
      else => true
    }
  }

  // Nothing imported is taken on trust. Whatever a value of an opaque type is made from, it's only
  // fresh if it's empty, only added, or left for the visit to the copier that made it. In a marked
  // field, it may also be a constant, an index or a number that a copier is passed.
  claim if not spot.is_frozen
      and package.types[spot.type_id].shape is :opaque
      and not package.types[spot.type_id].is_immutable
      and result.verdict == :fresh {
    every source in sources {
      source is :zero(_) | :absent(_) | :extra(_) | :delegated(_, _) | :stored_for(_)
        or spot.is_marked
          and (is_reset(package, spot, source) or source is :position(_, _) | :index | :argument(_))
    }
  }

  // Nothing is called shared without one of those causes.
  claim if result.verdict == :shared {
    any source in sources {
      if source is :into_original(_) {
        not spot.is_frozen
      } else {
        not may_be_shared
          and (source is :original(_) | :window(_, _)
            or leak_of(heap, source)?.is_to_original == true)
      }
    }
  }

  // What may be shared is fresh, if it's all from its own place, and that isn't inside an
  // interface.
  claim if may_be_shared
      and spot.matching == :exactly
      and spot.route.all(step => step is not :holding(_))
      and sources.all(source => is_own(spot, source) and not may_be_partial(source)) {
    result.verdict == :fresh
  }

  // A value isn't fresh if on some path it's what the original has at another place.
  claim every source in sources {
    if is_from_elsewhere(spot, source) { result.verdict != :fresh }
  }

  // A marked field that's left out or reset to a constant is fresh. Whatever it has, it's only
  // omitted if that's from another place.
  claim if spot.is_marked and every source in sources { is_reset(package, spot, source) } {
    result.verdict == :fresh
  }

  claim if spot.is_marked and result.verdict == :omitted { misplaced(spot, sources) is not none }

  // An unmarked value isn't fresh if it may be only some of a container's items.
  claim every source in sources {
    if may_be_partial(source) and not spot.is_marked { result.verdict != :fresh }
  }

  // Nor if it's a field that may have a constant, unless that's true, and so is the original's.
  claim if is_fresh_unmarked and routes.place_of(spot.route) is [.., :field(_)] {
    every source in sources { may_fill_field(package, spot, source) }
  }

  // Nor if it's an item or a key that may be a constant or an index, unless that was only added.
  claim if is_fresh_unmarked and routes.place_of(spot.route) is [.., :item(_) | :key(_)] {
    every source in sources { may_fill_item(spot, source) }
  }

  // Nor if it may be left empty, unless a test of the original showed that there's nothing to copy.
  claim every source in sources {
    if source is :zero(known) | :absent(known) and is_fresh_unmarked {
      any fact in known { may_excuse(heap, spot, value, fact) }
    }
  }

  // Nor if it may be a blank on paths where nothing is known of the original, unless the interface
  // has no other type, or it's all that a copier returns.
  claim if is_fresh_unmarked and not routes.is_whole(spot.route) {
    every source in sources { not is_untested_blank(package, spot, value, source) }
  }

  if_assigned = if spot.is_frozen { :fresh } else { verdict_if_assigned(package, spot.type_id) }
  var worst = misplaced(spot, sources) else found(:fresh)
  for at, source in sources {
    invariant if worst.verdict == :fresh {
      misplaced(spot, sources) is none
        and (spot.is_marked or not sources[..at].any(done => may_be_partial(done)))
    }

    invariant if worst.verdict == :fresh and not spot.is_marked {
      every done in sources[..at] { may_fill(package, spot, done) }
    }

    finding = judge_source(package, heap, spot, value, if_assigned, source, sources)
    if finding.is_worse_than(worst) { worst = finding }
  }

  lacks_items = worst == found(:omitted, not_all)
  if spot.is_marked or worst.verdict != :fresh and not lacks_items { return worst }
  wrong_blank(package, heap, spot, value, sources, lacks_items) else worst
}

// Finds a blank that an interface has in place of another type. It's told as any struct that's left
// empty is. One that a loop has added is only to blame if its container lacks items.
fn wrong_blank(
  package: Package,
  heap: Heap,
  spot: Spot,
  value: Value,
  sources: [Source],
  lacks_items: Bool,
) -> Finding? {
  claim if result is some(finding) {
    finding.verdict == :omitted and any source in sources { source is :boxed(_, _) }
  }

  claim if result is none and not lacks_items and not routes.is_whole(spot.route) {
    every source in sources { not is_untested_blank(package, spot, value, source) }
  }

  for source in sources {
    :boxed(held, _) = source else continue
    is_wrong = value.part(:blank(held)).sources.any(path => match path {
      :extra(added) => lacks_items and added is :absent(_)
      _ if lacks_items => false
      :zero(known) | :absent(known) => not spot.allows_blank(package, heap, value, known, held)
      else => true
    })

    if not is_wrong { continue }
    boxes = Value.of_all(sources.filter(other => other is :boxed(each, _) and each == held))
    reason = if heap.is_new(boxes) { left_empty } else { may_be_empty }
    within = routes.text([:holding(package.types[held].name)])
    return Finding { ..found(:omitted, reason), within }
  }

  none
}

spec fn may_fill(package: Package, spot: Spot, source: Source) -> Bool {
  match routes.place_of(spot.route) {
    [.., :field(_)] => may_fill_field(package, spot, source)
    [.., :item(_) | :key(_)] => may_fill_item(spot, source)
    else => true
  }
}

fn judge_source(
  package: Package,
  heap: Heap,
  spot: Spot,
  value: Value,
  if_assigned: Verdict?,
  source: Source,
  all: [Source],
) -> Finding {
  claim if may_be_partial(source) and not spot.is_marked and misplaced(spot, all) is none {
    result.verdict != :fresh
  }

  claim if source is :zero(known) | :absent(known)
      and result.verdict == :fresh
      and not spot.is_marked {
    any fact in known { may_excuse(heap, spot, value, fact) }
  }

  claim if result.verdict == :fresh and not spot.is_marked { may_fill(package, spot, source) }

  name = package.types[spot.type_id].name
  shape = package.types[spot.type_id].shape
  leak = if object_of(source) is some(id) and if_assigned != :fresh {
    heap.objects[id].leak
  } else {
    none
  }

  if leak is some(Leak { doubt, is_to_original: true }) {
    at = doubt.position
    return found(:shared, "the original is given it at {at.file}:{at.line}")
  }

  // A mark excuses what the copy lacks, and nothing that it has.
  needs_all = not spot.is_marked
  match source {
    _ if spot.is_marked and spot.is_filler(shape, source) => found(:fresh)
    :zero(known) if allows_zero(package, spot, place => spot.excuses(heap, value, known, place)) =>
      found(:fresh)
    :absent(known)
      if allows_missing_items(package, spot, place => spot.excuses(heap, value, known, place)) =>
        found(:fresh)
    :zero(_) if all.count(each => not each.is_tally()) == 1 => found(:omitted, left_empty)
    :zero(_) => found(:omitted, may_be_empty)
    :absent(_) => found(:omitted, not_all)
    :stored_for(_)
      if needs_all
        and spot.is_for_only_some(source)
        and not is_told_inside(package, heap, spot, value) => found(:unknown, only_some)
    :stored_for(_) => found(:fresh)
    :original(_) | :window(_, _) if if_assigned == :shared =>
      found(:shared, "the copy has the original's {name}")
    :original(_) if if_assigned == :unknown =>
      found(:unknown, "the copy has the original's {name}, which may hold anything")
    :original(route) | :converted(route) if needs_all and routes.is_partial(route) =>
      found(:unknown, only_some)
    :truth(bools, _) if bools.any(route => spot.is_own_place(route) and routes.is_partial(route)) =>
      found(:unknown, only_some)
    :delegated(call, _) if heap.spoiled.get(call.site) is some(doubt) => doubted(doubt)
    :delegated(_, route) if route.has(:somewhere) => found(:unknown, "can't tell which part it is")
    :delegated(call, _) if needs_all and routes.is_partial(call.origin) =>
      found(:unknown, only_some)
    :list(_, :part) if needs_all => found(:unknown, only_some)
    // If it's a slice of the wrong list, that's the slip to report.
    :window(route, extent)
      if needs_all
        and (extent == :part or routes.is_partial(route))
        and misplaced(spot, all) is none => found(:unknown, only_some)
    :into_original(_) if not spot.is_frozen => found(:shared, "it points into the original")
    :boxed(held, _) if shape is :interface(holds) and not holds.boxed.has(held) =>
      found(:unknown, "it's asserted to be a {name}, which a {package.types[held].name} isn't")
    :address(address) | :list(address, _) if heap.is_inside_delegated(address) =>
      found(:unknown, "it points into another function's result")
    :foreign(doubt) if if_assigned != :fresh => doubted(doubt)
    :unknown(_) | :argument(_) if spot.doubts_about(source) is [doubt, ..] => doubted(doubt)
    :list(address, _)
      if needs_all and leak is none and lacks_length(package, heap, spot, address) =>
        found(:omitted, not_all)
    :foreign(doubt) if doubt.is_imported_name and shape is :scalar and not spot.is_item() =>
      found(:omitted, has_constant)
    _ if spot.is_stand_in(source) and not spot.is_item() => found(:omitted, has_constant)
    _
      if shape is :opaque
        and if_assigned != :fresh
        and source is not :extra(_) | :delegated(_, _) =>
          found(:unknown, "can't tell what the copy's {name} holds")
    _ if needs_all and spot.is_partial and spot.matching != :by_name and source.is_computed() =>
      found(:unknown, only_some)
    // These are traced without knowing that they're constants, and so may be extras.
    :argument(_) | :function(_) if all.any(other => other.origin() is not none) => found(:fresh)
    _ if spot.is_stand_in(source) or source.is_index() and spot.is_item() =>
      found(:omitted, not_all)
    else => if leak is some(Leak { doubt, .. }) { doubted(doubt) } else { found(:fresh) }
  }
}

// Whether an item has parts that will be told if there are only some of them.
fn is_told_inside(package: Package, heap: Heap, spot: Spot, item: Value) -> Bool {
  spot.matching != :by_name
    and package.types[spot.type_id].shape is not :scalar
    and not item.sources.any(source => source.is_computed())
    and not sharing.may_be_left_out(package, package.without_pointer(spot.type_id))
    and heap.sources_within(item).any(source => {
      source.is_computed() or source.origin() is some(route) and routes.is_partial(route)
    })
}

// A list of empty structs needn't be filled, but then it has to be made with the original's length.
// That's no longer known of one that a loop made.
fn lacks_length(package: Package, heap: Heap, spot: Spot, list: Address) -> Bool {
  :slice(item) = package.types[spot.type_id].shape else return false
  array = heap.objects[list.object]
  may_be_right = match array.extent {
    some(:of_original(route)) => spot.matching != :exactly or spot.is_at(spot.given + route)
    some(:unsure) => list.object.is_many()
    else => false
  }

  not may_be_right
    and sharing.may_be_left_out(package, item)
    and array.content.part(:items).sources.keys() is [:zero(_)]
}

// A copy may drop a container's nil pointers, but not its blank strings, zeros or empty lists.
fn is_droppable(package: Package, item: TypeId) -> Bool {
  package.types[item].shape is :pointer(_) | :interface(_)
}

fn allows_zero(package: Package, spot: Spot, is_excused: fn([Step]) -> Bool) -> Bool {
  if is_excused(spot.route) { return true }
  (:slice(item) | :map(_, item)) = package.types[spot.type_id].shape else return false
  is_droppable(package, item) and is_excused(spot.route + [:item(:all)])
}

// The spot is a container's items.
fn allows_missing_items(package: Package, spot: Spot, is_excused: fn([Step]) -> Bool) -> Bool {
  container = spot.route[..spot.route.size - 1]
  is_excused(container) or is_droppable(package, spot.type_id) and is_excused(spot.route)
}

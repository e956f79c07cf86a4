// The verdict on one place in a copy, from where its value may have come. It doesn't look inside
// the value, which classify.stet does.
part evidence, places

import ./facts { Fact }
import ./go_source { Doubt, Package, Shape, TypeId }
import ./heap { Heap, Leak, object_of }
import ./notes { Note }
import ./report { Finding, Verdict }
import ./routes { Route, Step }
import ./sharing { verdict_if_assigned }
import ./tallies { Tally }
import ./values { Address, Delegation, Extent, Source, Value }

pub data Spot {
  type_id: TypeId,
  root: Text,  // the name of the type that the routes start at
  route: Route = [],  // in the copy
  given: Route = [],  // in the original, to what was passed to the function that fills the spot
  scalars: List<(Size, Route)> = [],  // the same for its other parameters, by their positions
  doubts: List<(Size, Doubt)> = [],  // those of them that may be given something empty or unknown
  constants: List<Size> = [],  // those that may be given a constant
  holders: List<Frozen<Holder>> = [],  // what it's inside, from the function's result on
  matching: Matching = :exactly,
  is_frozen: Bool = false,   // It's inside a value whose type is declared unchanging.
  is_marked: Bool = false,   // It's at or inside a field that's marked as no part of a snapshot.
  is_partial: Bool = false,  // It's inside items that were stored for just some of the original's.
}

fn found(verdict: Verdict, take reason: Text = "") -> Finding {
  Finding { field: "", verdict, reason }
}

spec fn is_scalar(package: Package, spot: Spot) -> Bool {
  package.types.get(spot.type_id)?.shape is some(:scalar)
}

// Who else has got hold of an object that the method made.
spec fn leak_of(heap: Heap, source: Source) -> Leak? {
  (:address(address) | :list(address, _) | :boxed(_, address)) = source else return none
  (try heap.objects.get(address.object)).leak
}

// `if_assigned` is the verdict on the original's own value at the spot.
spec fn is_unfollowed(heap: Heap, spot: Spot, if_assigned: Verdict?, source: Source) -> Bool {
  match source {
    :unknown(_) => true
    :argument(at) => any each in spot.doubts {
      each.0 == at and not (spot.is_marked and each.1.is_about_zero)
    }
    :foreign(_) => if_assigned != :fresh
    :delegated(call, route) => heap.spoiled.has(call.site) or route.has(:somewhere)
    :original(_) => if_assigned == :unknown
    else => false
  }
}

spec fn may_be_partial(source: Source) -> Bool {
  match source {
    :list(_, :part) | :window(_, :part) => true
    :original(route) | :converted(route) | :window(route, _) =>
      route.has(:item(:unsure)) or route.has(:key(:unsure))
    :delegated(call, _) => call.origin.has(:item(:unsure))
    else => false
  }
}

spec fn may_fill_field(package: Package, spot: Spot, source: Source) -> Bool {
  match source {
    :number(_) | :constant | :function(_) => false
    :foreign(doubt) => not doubt.is_imported_name or not is_scalar(package, spot)
    :argument(at) => not spot.constants.has(at)
    :truth(bools, _) => any route in bools { not is_wrong_place(spot, spot.given + route) }
    else => true
  }
}

spec fn may_fill_item(spot: Spot, source: Source) -> Bool {
  match source {
    :number(_) | :constant | :position(_, _) | :index => false
    :truth(bools, _) => any route in bools { not is_wrong_place(spot, spot.given + route) }
    else => true
  }
}

spec fn may_fill(package: Package, spot: Spot, source: Source) -> Bool {
  match routes.place_of(spot.route) {
    [.., :field(_)] => may_fill_field(package, spot, source)
    [.., :item(_) | :key(_)] => may_fill_item(spot, source)
    else => true
  }
}

spec fn may_fill_opaque(package: Package, spot: Spot, source: Source) -> Bool {
  source is :zero(_) | :absent(_) | :extra(_) | :delegated(_, _)
    or spot.is_marked
      and (is_reset(package, spot, source) or source is :position(_, _) | :index | :argument(_))
}

spec fn is_untested_blank(package: Package, spot: Spot, value: Value, source: Source) -> Bool {
  source is :boxed(held, _)
    and value.blanks.get(held) is some(choice)
    and choice.boxed is some([])
    and not sharing.is_alone_in(package, held, spot.type_id)
}

// It's nothing, or a constant.
pub spec fn is_reset(package: Package, spot: Spot, source: Source) -> Bool {
  match source {
    :zero(_) | :absent(_) | :number(_) | :truth(_, _) | :constant | :function(_) => true
    :foreign(doubt) => doubt.is_imported_name and is_scalar(package, spot)
    else => false
  }
}

// Returns the worst of the verdicts on `sources`, which are all or some of the value's.
pub fn judge(package: Package, heap: Heap, spot: Spot, value: Value, sources: [Source]) -> Finding {
  spec on_own = if spot.is_frozen { :fresh } else { verdict_if_assigned(package, spot.type_id) }
  spec may_be_shared = on_own == :fresh
  spec is_shared_or_unknown = result.verdict is :shared | :unknown
  spec is_fresh_unmarked = result.verdict == :fresh and not spot.is_marked

  // Whatever else happens on other paths, a slice, a map or a pointer that's the original's own on
  // one of them is shared.
  claim if on_own == :shared {
    every source in sources {
      if source is :original(_) | :window(_, _) { result.verdict == :shared }
    }
  }

  // So is a pointer into the original, and what's been stored in the original.
  claim every source in sources {
    if source is :into_original(_) and not spot.is_frozen { result.verdict == :shared }
  }

  claim every source in sources {
    if leak_of(heap, source) is some(leak) and not may_be_shared {
      if leak.is_to_original { result.verdict == :shared } else { is_shared_or_unknown }
    }
  }

  // What can't be followed is unknown at best.
  claim every source in sources {
    if is_unfollowed(heap, spot, on_own, source) { is_shared_or_unknown }
  }

  // Nothing imported is taken on trust. Whatever a value of an opaque type is made from, it's only
  // fresh if it's empty, only added, or left for the visit to the copier that made it. In a marked
  // field, it may also be a constant, an index or a number that a copier is passed.
  claim if not spot.is_frozen
      and package.types[spot.type_id].shape is :opaque
      and not package.types[spot.type_id].is_immutable
      and result.verdict == :fresh {
    not value.notes.has_inputs()
      and every source in sources { may_fill_opaque(package, spot, source) }
  }

  // Nothing is called shared without one of those causes.
  claim if result.verdict == :shared {
    any source in sources {
      if source is :into_original(_) {
        not spot.is_frozen
      } else {
        not may_be_shared
          and (source is :original(_) | :window(_, _)
            or leak_of(heap, source)?.is_to_original == true)
      }
    }
  }

  // What may be shared is fresh, if it's all from its own place, and that isn't inside an
  // interface.
  claim if may_be_shared
      and value.notes.is_empty()
      and spot.matching == :exactly
      and spot.route.all(step => step is not :holding(_))
      and sources.all(source => is_own(spot, source) and not may_be_partial(source)) {
    result.verdict == :fresh
  }

  // A value isn't fresh if on some path it's what the original has at another place.
  claim every source in sources {
    if is_from_elsewhere(spot, source) { result.verdict != :fresh }
  }

  // A marked field that's left out or reset to a constant is fresh. Whatever it has, it's only
  // omitted if that's from another place.
  claim if spot.is_marked
      and not value.notes.has_inputs()
      and every source in sources { is_reset(package, spot, source) } {
    result.verdict == :fresh
  }

  claim if spot.is_marked and result.verdict == :omitted { misplaced(spot, sources) is not none }

  // An unmarked value isn't fresh if it may be only some of a container's items.
  claim every source in sources {
    if may_be_partial(source) and not spot.is_marked { result.verdict != :fresh }
  }

  // Nor if it's a field that may have a constant, unless that's true, and so is the original's.
  claim if is_fresh_unmarked and routes.place_of(spot.route) is [.., :field(_)] {
    every source in sources { may_fill_field(package, spot, source) }
  }

  // Nor if it's an item or a key that may be a constant or an index, unless that was only added.
  claim if is_fresh_unmarked and routes.place_of(spot.route) is [.., :item(_) | :key(_)] {
    every source in sources { may_fill_item(spot, source) }
  }

  // Nor if it may be left empty, unless a test of the original showed that there's nothing to copy.
  claim every source in sources {
    if source is :zero(known) | :absent(known) and is_fresh_unmarked {
      any fact in known { may_excuse(heap, spot, value, fact) }
    }
  }

  // Nor if it may be a blank on paths where nothing is known of the original, unless the interface
  // has no other type, or it's all that a copier returns.
  claim if is_fresh_unmarked and not routes.is_whole(spot.route) {
    every source in sources { not is_untested_blank(package, spot, value, source) }
  }

  if_assigned = if spot.is_frozen { :fresh } else { verdict_if_assigned(package, spot.type_id) }
  evidence = Evidence { package, heap, spot, value, sources, if_assigned }

  // Of faults that are equally bad, the first is kept. So a reason that names the wrong place comes
  // before any source's own, and the blanks only matter if nothing else is wrong.
  var worst = misplaced(spot, sources) else found(:fresh), culprit: read Source? = none
  for at, source in sources {
    invariant if worst.verdict == :fresh {
      misplaced(spot, sources) is none
        and (spot.is_marked or not sources[..at].any(done => may_be_partial(done)))
    }

    invariant if worst.verdict == :fresh and not spot.is_marked {
      every done in sources[..at] { may_fill(package, spot, done) }
    }

    invariant if worst.verdict != :shared {
      every done in sources[..at] {
        (done is not :into_original(_) or spot.is_frozen)
          and (done is not :original(_) | :window(_, _) or if_assigned != :shared)
      }
    }

    invariant every done in sources[..at] {
      if is_unfollowed(heap, spot, if_assigned, done) { worst.verdict is :shared | :unknown }
    }

    invariant if worst.verdict == :fresh and evidence.is_opaque() {
      every done in sources[..at] { may_fill_opaque(package, spot, done) }
    }

    invariant if spot.is_marked and every each in sources { is_reset(package, spot, each) } {
      worst.verdict == :fresh
    }

    invariant if spot.is_marked and worst.verdict == :omitted {
      misplaced(spot, sources) is not none
    }

    if evidence.fault_in(source) is some(fault) and fault.is_worse_than(worst) {
      worst = fault
      culprit = source
    }
  }

  // What a note shows is unknown, so it only replaces another unknown by having come before it.
  match worst.verdict {
    :shared => worst
    :unknown => evidence.fault_in_notes(value.notes_before(culprit else return worst)) else worst
    :omitted => evidence.fault_in_notes(value.notes.all()) else worst
    :fresh => evidence.fault_in_notes(value.notes.all()) else evidence.wrong_blank() else worst
  }
}

// What a type holds, and whether the copy and the original may both have the same value of it.
import graph
import ./go_source { Holdings, Package, TypeId }
import ./report { Verdict }

// The verdict on a value that the copy takes from the original as it is. It's none for a struct or
// an array, which Go copies part by part, so that each part has a verdict of its own.
pub fn verdict_if_assigned(package: Package, type_id: TypeId) -> Verdict? {
  spec given = package.types[type_id]

  // Sharing is accepted for strings, and for types that are declared unchanging.
  claim if given.is_immutable or given.shape is :scalar { result == :fresh }
  claim if given.shape is :pointer(target) and package.types.get(target)?.is_immutable == true {
    result == :fresh
  }

  // Nothing that could be written through is accepted, whatever its items are.
  claim if not given.is_immutable and given.shape is :slice(_) | :map(_, _) | :channel {
    result == :shared
  }

  claim if given.shape is :pointer(target) and result != :shared {
    given.is_immutable
      or package.types[target].is_immutable
      or package.types[target].shape is :record([]) | :array(_, 0)
        and not package.types[target].is_lock
  }

  // Nor is an interface that may hold such a thing, or what may hold anything at all.
  claim if not given.is_immutable and given.shape is :function | :parameter | :opaque {
    result == :unknown
  }

  claim if not given.is_immutable and given.shape is :interface(holds) {
    result is some(verdict) and is_strict_enough(package, holds, verdict)
  }

  if package.types[type_id].is_immutable { return :fresh }
  match package.types[type_id].shape {
    :scalar => :fresh
    :record(_) | :array(_, _) => none
    :pointer(target) if package.types[target].is_immutable => :fresh
    :pointer(target) if is_hollow(package, target) and not package.types[target].is_lock => :fresh
    :pointer(_) | :slice(_) | :map(_, _) | :channel => :shared
    :interface(_) => verdict_on_holdings(package, type_id)
    :function | :parameter | :opaque => :unknown
  }
}

spec fn is_strict_enough(package: Package, holds: Holdings, verdict: Verdict) -> Bool {
  if any held in holds.implementers { is_writable(package, held) } {
    verdict == :shared
  } else {
    verdict != :fresh or not holds.is_open
  }
}

spec fn is_writable(package: Package, type_id: TypeId) -> Bool {
  given = package.types.get(type_id) else return false
  not given.is_immutable and match given.shape {
    :slice(_) | :map(_, _) | :channel => true
    :pointer(target) => package.types.get(target) is some(inner)
      and not inner.is_immutable
      and (inner.is_lock or inner.shape is not :record([]) | :array(_, 0))
    else => false
  }
}

// An interface is as safe to share as the least safe value that it may hold.
fn verdict_on_holdings(package: Package, interface: TypeId) -> Verdict {
  claim if not package.types[interface].is_immutable
      and package.types[interface].shape is :interface(holds) {
    is_strict_enough(package, holds, result)
  }

  var worst = Verdict.fresh
  held = graph.reachable([interface], outer => held_by_value(package, outer))
  prove held.has(interface)
  prove every inner in held_by_value(package, interface) { held.has(inner) }
  for type_id in held {
    invariant every done in held {
      _rest.has(done) or not is_writable(package, done) or worst == :shared
    }

    invariant if not _rest.has(interface) and package.types[interface].shape is :interface(own) {
      worst != :fresh or not own.is_open or package.types[interface].is_immutable
    }

    verdict = match package.types[type_id].shape {
      :interface(holds) => if holds.is_open and not package.types[type_id].is_immutable {
        :unknown
      } else {
        :fresh
      }
      else => verdict_if_assigned(package, type_id) else :fresh
    }

    if verdict.rank > worst.rank { worst = verdict }
  }

  worst
}

fn held_by_value(package: Package, type_id: TypeId) -> List<TypeId> {
  if package.types[type_id].is_immutable { return [] }
  match package.types[type_id].shape {
    :record(fields) => fields.map(field => field.type_id)
    :array(item, _) => [item]
    :interface(holds) => holds.implementers
    else => []
  }
}

// A type such as struct{} has nothing to share or to forget.
pub fn is_hollow(package: Package, type_id: TypeId) -> Bool {
  match package.types[type_id].shape {
    :record(fields) => fields.is_empty()
    :array(_, length) => length == 0
    else => false
  }
}

// It's hollow, or holds only what is, so leaving it empty loses nothing.
fn has_one_value(package: Package, type_id: TypeId) -> Bool {
  held = graph.reachable([type_id], outer => match package.types[outer].shape {
    :record(fields) => fields.map(field => field.type_id)
    :array(item, length) if length > 0 => [item]
    else => []
  })

  held.all(inner => package.types[inner].shape is :record(_) | :array(_, _))
}

// Leaving it empty loses nothing but marked fields. Those only count in structs, and not in arrays.
pub fn may_be_left_out(package: Package, type_id: TypeId) -> Bool {
  held = graph.reachable([type_id], outer => match package.types[outer].shape {
    :record(fields) => fields.filter(field => not field.is_marked).map(field => field.type_id)
    else => []
  })

  held.all(inner => package.types[inner].shape is :record(_) or has_one_value(package, inner))
}

// In an interface, such a value or a pointer to one has nothing to lose but its type. A lock
// doesn't even have that.
pub fn is_blank(package: Package, type_id: TypeId) -> Bool {
  held = package.without_pointer(type_id)
  may_be_left_out(package, held) and not package.types[held].is_lock
}

// This is none unless the type is an interface that holds only the package's own.
pub fn all_held_by(package: Package, interface: TypeId) -> List<TypeId>? {
  :interface(holds) = package.types[interface].shape else return none
  if holds.is_open { none } else { holds.implementers }
}

// Whether the types are all this one, with or without a pointer.
pub fn are_only(package: Package, types: [TypeId], type_id: TypeId) -> Bool {
  types.all(each => package.without_pointer(each) == package.without_pointer(type_id))
}

pub fn is_alone_in(package: Package, type_id: TypeId, interface: TypeId) -> Bool {
  all_held_by(package, interface) is some(types) and are_only(package, types, type_id)
}

pub fn is_ever_alone(package: Package, type_id: TypeId) -> Bool {
  for interface in 0..package.types.size {
    if is_alone_in(package, type_id, interface) { return true }
  }

  false
}

// Gives each type a number, which is the same for types that can each hold the other.
pub fn recursive_groups(package: Package) -> List<u32> {
  holds = graph.Graph.of(package.types, (edges, holder) => edges.add_all(match holder.shape {
    :record(fields) => fields.map(field => field.type_id)
    :pointer(inner) | :slice(inner) | :array(inner, _) => [inner]
    :map(key, item) => [key, item]
    :interface(holds) => holds.boxed
    :scalar | :channel | :function | :parameter | :opaque => []
  }))

  holds.strongly_connected_components().labels
}

// What's known on a path through a method, mostly from its tests of the original. This lets a check
// such as `if d.Cursor != nil` leave a field alone, where there's nothing to copy.
import ./go_source { TypeId }
import ./routes { Route, Step }
import ./tallies { Tally }

pub type Fact =
  | nil(Route)  // The original has a nil or a zero there.
  | empty(Route)  // It has no items there. Unless it's nil too, it can still be shared.
  | holds(Route, List<TypeId>)  // Its interface there is nil, or has one of these types.

  // The rest go by outlines, and don't say which item is meant. So they can only excuse what the
  // copy lacks. There's nothing left to copy from a place that's empty, or that a whole list has
  // been computed from.
  | nothing_left(Route)
  | one_holds(Route, List<TypeId>)
  | tally(Tally)

// The place in the original that a fact is about.
pub fn Fact.route(self) -> [Step]? {
  match self {
    :nil(route) | :empty(route) | :holds(route, _) => route[..]
    :nothing_left(route) | :one_holds(route, _) => route[..]
    :tally(:one_for_each(route) | :one_unless_nil(route)) => route[..]
    :tally(:started) => none
  }
}

pub fn Fact.is_about(self, test: fn([Step]) -> Bool) -> Bool {
  @route() is some(route) and test(route)
}

// Whether it says that there's nothing to copy from some place.
pub fn Fact.is_emptiness(self) -> Bool { self is :nil(_) | :empty(_) | :nothing_left(_) }

// Whether the fact leaves nothing at a route, so that whatever is said of it holds.
pub fn Fact.rules_out(self, route: [Step]) -> Bool {
  self is :nil(outer) | :empty(outer) and is_inside(route, outer)
}

// Reslicing can reach the items past the end of a slice that's empty, so those don't count.
fn is_inside(route: [Step], outer: [Step]) -> Bool {
  route.get(outer.size) is some(next) and next != :item(:unsure) and route[..outer.size] == outer
}

fn is_at_or_inside(route: [Step], outer: [Step]) -> Bool {
  route == outer or is_inside(route, outer)
}

pub fn implies(known: [Fact], fact: Fact) -> Bool { known.any(each => each.implies(fact)) }

// Anything is true of what isn't there.
fn Fact.implies(self, other: Fact) -> Bool {
  self == other or match self {
    :nil(outer) | :empty(outer) => match other {
      :nil(route) => is_inside(route, outer)
      :empty(route) | :holds(route, _) => is_at_or_inside(route, outer)
      else => false
    }
    :nothing_left(outer) => other is :nothing_left(_) | :one_holds(_, _) | :tally(_)
      and other.is_about(route => is_at_or_inside(route, outer))
    :holds(route, few) => other is :holds(same, many) and same == route and are_among(few, many)
    :one_holds(route, few) =>
      other is :one_holds(same, many) and same == route and are_among(few, many)
    :tally(_) => false
  }
}

fn are_among(few: [TypeId], many: [TypeId]) -> Bool {
  few.size <= many.size and few.all(type_id => many.has(type_id))
}

// What's known on a path that may have come either way.
pub fn in_common(first: [Fact], second: [Fact]) -> List<Fact> {
  // Nothing is assumed that only one of the two paths has found out.
  claim every fact in result { implies(first, fact) and implies(second, fact) }

  // Nothing is forgotten that both have.
  claim every fact in first { result.has(fact) or not second.has(fact) }

  kept = first.filter(fact => implies(second, fact))
  kept + second.filter(fact => implies(first, fact) and not implies(kept, fact))
}

// The same, for why a value is empty, where the two may be about different items of one container.
pub fn common_excuses(first: [Fact], second: [Fact]) -> List<Fact> {
  both(in_common(first, second), in_common(outlines(first), outlines(second)))
}

// The same, where there may have been no such path so far.
pub fn merged(earlier: List<Fact>?, known: [Fact]) -> List<Fact> {
  if earlier is some(first) and first != known { common_excuses(first, known) } else { copy known }
}

fn outlines(known: [Fact]) -> List<Fact> {
  var outlined = List<Fact>()
  for fact in known {
    outlined.push_unique(match fact {
      :nil(route) | :empty(route) | :nothing_left(route) => :nothing_left(outline_to_target(route))
      :holds(route, types) | :one_holds(route, types) => :one_holds(outline_to_target(route), types)
      :tally(_) => fact
    })
  }

  outlined
}

// It keeps the pointers at its end, since a pointer to a zero isn't nil.
fn outline_to_target(route: [Step]) -> Route { routes.outline(route) + routes.final_targets(route) }

pub fn both(first: [Fact], second: [Fact]) -> List<Fact> {
  first + second.filter(fact => not implies(first, fact))
}

pub fn map_routes(known: [Fact], change: fn(Route) -> Route) -> List<Fact> {
  var changed = List<Fact>()
  for fact in known {
    changed.push_unique(match fact {
      :nil(route) => :nil(change(route))
      :empty(route) => :empty(change(route))
      :holds(route, types) => :holds(change(route), types)
      :nothing_left(route) => :nothing_left(change(route))
      :one_holds(route, types) => :one_holds(change(route), types)
      :tally(tally) => :tally(tally.map_route(change))
    })
  }

  changed
}

// The types that an interface may still hold, if it's been tested.
pub fn types_left(known: [Fact], is_interface: fn([Step]) -> Bool) -> List<TypeId>? {
  claim if known.is_empty() { result is none }

  var left: List<TypeId>? = none
  for fact in known {
    (:holds(route, types) | :one_holds(route, types)) = fact else continue
    if is_interface(route) { left = types.filter(type_id => left?.has(type_id) else true) }
  }

  left
}

// What the facts say about types, apart from those that were known before.
pub fn about_types(known: [Fact], before: [Fact]) -> List<Fact> {
  known.filter(fact => not before.has(fact)).filter_map(fact => match fact {
    :holds(_, _) => copy fact
    :nil(route) => :holds(route, [])
    else => none
  })
}

// Adds facts about types, in place of the vaguer ones that they imply.
pub fn refined(known: [Fact], found: [Fact]) -> List<Fact> {
  news = found.filter(fact => not implies(known, fact))
  known.filter(fact => not implies(news, fact)) + news
}

// What's known on a path that may have come any of several ways.
pub fn in_all(ways: [List<Fact>]) -> List<Fact> {
  var common = copy (ways.first() else return [])
  for known in ways[1..] { common = in_common(common, known) }
  common
}

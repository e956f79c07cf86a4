// What a method has found out about the original by testing it. These let a check such as
// `if d.Cursor != nil` leave a field alone, where there's nothing to copy.
import ./go_source { TypeId }
import ./routes { Route, Step }

// The original has nothing at this route. An empty slice or map that isn't nil can still be shared.
pub data Fact {
  route: Route,
  is_nil: Bool,
  is_outline: Bool = false,  // It's so at some route with this outline, which only makes an excuse.
  kind: Kind = :empty,
}

// Any other kind says something else in place of that, and nothing of what's inside the route.
pub type Kind =
  | empty
  | filled  // A container has been given a computed item for each of those in the one there.
  | matched  // It's been given one for each item there, or else that was nil.
  | started  // It's been given one, so it isn't empty.
  | holds(List<TypeId>)  // The original's interface there is nil, or has one of these types.

const started = Fact { route: [], is_nil: false, is_outline: true, kind: :started }

pub fn is_started(known: [Fact]) -> Bool { known.has(started) }

// What's known of a container that's given a computed item for these of the original's.
pub fn filled(items: [Route]) -> List<Fact> { matching(items) + [started] }

// The same, though there may be none of either.
pub fn matching(items: [Route]) -> List<Fact> {
  var known = List<Fact>()
  for item in items.map(routes.outline) {
    known.push(Fact { ..started, route: item[..item.size - 1], kind: :filled })
    known.push(Fact { ..started, route: item, kind: :matched })
  }

  known
}

// There's nothing more to copy to a list that's computed all at once from the whole of its own.
pub fn computed_from(inputs: [Route]) -> List<Fact> {
  inputs.filter(input => not routes.is_partial(input)).map(input => {
    whole = if input is [.., :item(:all)] { input[..input.size - 1] } else { input[..] }
    Fact { route: routes.outline(whole), is_nil: false, is_outline: true }
  })
}

// Whether the fact leaves nothing at a route, so that whatever is said of it holds.
pub fn Fact.rules_out(self, route: [Step]) -> Bool {
  // Reslicing can reach the items past the end of a slice that's empty.
  @kind == :empty
    and route.get(@route.size) is some(next)
    and next != :item(:unsure)
    and route[..@route.size] == @route
}

pub fn implies(known: [Fact], fact: Fact) -> Bool {
  known.any(
    each => each.is_outline == fact.is_outline
      and each.kind.implies(fact.kind)
      and (each.rules_out(fact.route)
        or each.route == fact.route and (each.is_nil or not fact.is_nil))
  )
}

fn Kind.implies(self, other: Kind) -> Bool {
  self == other or match (self, other) {
    (:holds(few), :holds(many)) => few.size <= many.size and few.all(type_id => many.has(type_id))
    else => self == :empty and other != :started
  }
}

// What's known on a path that may have come either way.
pub fn in_common(first: [Fact], second: [Fact]) -> List<Fact> {
  // Nothing is assumed that only one of the two paths has found out.
  claim every fact in result { implies(first, fact) and implies(second, fact) }

  // Nothing is forgotten that both have.
  claim every fact in first { result.has(fact) or not second.has(fact) }

  kept = first.filter(fact => implies(second, fact))
  kept + second.filter(fact => implies(first, fact) and not implies(kept, fact))
}

// The same, for why a value is empty, where the two may be about different items of one container.
pub fn common_excuses(first: [Fact], second: [Fact]) -> List<Fact> {
  both(in_common(first, second), in_common(outlines(first), outlines(second)))
}

fn outlines(known: [Fact]) -> List<Fact> {
  var outlined = List<Fact>()
  for fact in known {
    outlined.push_unique(Fact {
      ..fact,
      route: routes.outline(fact.route) + routes.final_targets(fact.route),
      is_nil: false,
      is_outline: true,
    })
  }

  outlined
}

pub fn both(first: [Fact], second: [Fact]) -> List<Fact> {
  first + second.filter(fact => not implies(first, fact))
}

pub fn map_routes(known: [Fact], change: fn(Route) -> Route) -> List<Fact> {
  var changed = List<Fact>()
  for fact in known {
    changed.push_unique(Fact { ..fact, route: change(fact.route) })
  }

  changed
}

pub fn holding(take route: Route, take types: List<TypeId>) -> Fact {
  Fact { route, is_nil: false, kind: :holds(types) }
}

// The types that an interface may still hold, if it's been tested.
pub fn types_left(known: [Fact], is_interface: fn([Step]) -> Bool) -> List<TypeId>? {
  claim if known.is_empty() { result is none }

  var left: List<TypeId>? = none
  for fact in known {
    :holds(types) = fact.kind else continue
    if is_interface(fact.route) { left = types.filter(type_id => left?.has(type_id) else true) }
  }

  left
}

// What the facts say about types, apart from those that were known before.
pub fn about_types(known: [Fact], before: [Fact]) -> List<Fact> {
  known.filter(fact => not before.has(fact)).filter_map(fact => {
    if fact.kind is :holds(_) { return copy fact }
    if fact.is_nil { holding(fact.route, []) } else { none }
  })
}

// Adds facts about types, in place of the vaguer ones that they imply.
pub fn refined(known: [Fact], found: [Fact]) -> List<Fact> {
  news = found.filter(fact => not implies(known, fact))
  known.filter(fact => not implies(news, fact)) + news
}

// What's known on a path that may have come any of several ways.
pub fn in_all(ways: [List<Fact>]) -> List<Fact> {
  var common = copy (ways.first() else return [])
  for known in ways[1..] { common = in_common(common, known) }
  common
}

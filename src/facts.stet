// What a method has found out about the original by testing it. These let a check such as
// `if d.Cursor != nil` leave a field alone, where there's nothing to copy.
import ./routes { Route, Step }

// The original has nothing at this route. An empty slice or map that isn't nil can still be shared.
pub data Fact {
  route: Route,
  is_nil: Bool,
  is_outline: Bool = false,  // It's so at some route with this outline, which only makes an excuse.
}

// Whether the fact leaves nothing at a route, so that whatever is said of it holds.
pub fn Fact.rules_out(self, route: [Step]) -> Bool {
  // Reslicing can reach the items past the end of a slice that's empty.
  route.get(@route.size) is some(next) and next != :item(:unsure) and route[..@route.size] == @route
}

pub fn implies(known: [Fact], fact: Fact) -> Bool {
  known.any(
    each => each.is_outline == fact.is_outline
      and (each.rules_out(fact.route)
        or each.route == fact.route and (each.is_nil or not fact.is_nil))
  )
}

// What's known on a path that may have come either way.
pub fn in_common(first: [Fact], second: [Fact]) -> List<Fact> {
  // Nothing is assumed that only one of the two paths has found out.
  claim every fact in result { implies(first, fact) and implies(second, fact) }

  // Nothing is forgotten that both have.
  claim every fact in first { result.has(fact) or not second.has(fact) }

  kept = first.filter(fact => implies(second, fact))
  kept + second.filter(fact => implies(first, fact) and not implies(kept, fact))
}

// The same, for why a value is empty, where the two may be about different items of one container.
pub fn common_excuses(first: [Fact], second: [Fact]) -> List<Fact> {
  both(in_common(first, second), in_common(outlines(first), outlines(second)))
}

fn outlines(known: [Fact]) -> List<Fact> {
  var outlined = List<Fact>()
  for fact in known {
    outlined.push_unique(Fact {
      route: routes.outline(fact.route) + routes.final_targets(fact.route),
      is_nil: false,
      is_outline: true,
    })
  }

  outlined
}

pub fn both(first: [Fact], second: [Fact]) -> List<Fact> {
  first + second.filter(fact => not implies(first, fact))
}

pub fn map_routes(known: [Fact], change: fn(Route) -> Route) -> List<Fact> {
  var changed = List<Fact>()
  for fact in known {
    changed.push_unique(Fact { ..fact, route: change(fact.route) })
  }

  changed
}

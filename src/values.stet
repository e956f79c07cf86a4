// What a Go value may be at some point in a method, in terms of where it came from.
import ./facts { Fact }
import ./go_source { Doubt }
import ./routes { Route, Step }

// A variable, or something else that the method made.
pub data ObjectId { site: Int }

pub data Address { object: ObjectId, route: Route = [] }

// One thing that a value may be.
pub type Source =
  | zero(known: List<Fact>)  // nil or empty, on paths where all of these facts hold
  | computed                 // a number, a bool or a string that was worked out
  | original(Route)          // the very value that the original has there
  | into_original(Route)     // a pointer to that place in the original
  | address(Address)
  | foreign(Doubt)  // It's been set, but by code that isn't followed.
  | unknown(Doubt)  // It may not even have been set.

pub type Part = field(Text)

// A value is one of its sources, except for the parts that have been set since. So a struct needs
// no room for the fields that nothing has touched. A value with no sources never occurs.
pub data Value { sources: Set<Source> = Set(), parts: Map<Part, Value> = Map() }

pub fn Value.of(source: Source) -> Value { Value { sources: Set.of([source]) } }
pub fn Value.zero() -> Value { Value.of(:zero([])) }

fn Source.inner(self, step: Step) -> Source {
  match self {
    :original(route) => :original(route + [step])
    :foreign(doubt) => :unknown(doubt)
    else => self
  }
}

// What a part holds if it hasn't been set.
fn Value.implied(self, part: Part) -> Value {
  match part {
    :field(name) => Value { sources: Set.of(@sources.map(source => source.inner(:field(name)))) }
  }
}

pub fn Value.part(self, part: Part) -> Value { @parts.get(part) else @implied(part) }

pub fn Value.at(self, route: [Step]) -> Value {
  [step, ..] = route else return self
  match step {
    :field(name) => @part(:field(name)).at(route[1..])
    :target => panic("an address stays inside its object")
  }
}

// A value that may be either of the two.
pub fn Value.either(take self, other: Value) -> Value { @join([], other, []) }

// The same, where each of the two is from paths on which some facts hold.
pub fn Value.join(take self, mine: [Fact], other: Value, theirs: [Fact]) -> Value {
  if self == other { return self }
  sources = @sources.filter_map(source => source.given(mine))
    + other.sources.filter_map(source => source.given(theirs))

  var joined = Value { sources: tidied(sources) }
  for part in Set.of(@parts_affected(mine) + other.parts_affected(theirs)) {
    content = @part(part).join(mine, other.part(part), theirs)
    if content != joined.implied(part) { joined.parts[part] = content }
  }

  joined
}

// The parts that have been set, and the original's fields that the facts are about.
fn Value.parts_affected(self, known: [Fact]) -> List<Part> {
  var parts = @parts.keys()
  for source in @sources {
    :original(route) = source else continue
    for fact in known {
      if fact.route.first_items(route.size) == route
          and fact.route.get(route.size) is some(:field(name)) {
        parts.push(:field(name))
      }
    }
  }

  parts
}

// Returns none for a source that can't occur where the facts hold.
fn Source.given(self, known: [Fact]) -> Source? {
  match self {
    :zero(earlier) => :zero(facts.both(earlier, known))
    :original(route) if known.any(fact => fact.rules_out(route)) => none
    :original(route) if known.has(Fact { route, is_nil: true }) => :zero(copy known)
    else => self
  }
}

// Keeps one zero, and drops that if it only stands for a value of the original's that's nil. So a
// value that was only tested is the same afterward.
fn tidied(sources: [Source]) -> Set<Source> {
  var kept = Set<Source>(), zero: List<Fact>? = none
  for source in sources {
    if source is :zero(known) {
      zero = if zero is some(earlier) { facts.in_common(earlier, known) } else { known }
    } else {
      kept.add(source)
    }
  }

  known = zero else return kept
  if not kept.any(
    source => source is :original(route) and facts.implies(known, Fact { route, is_nil: true })
  ) {
    kept.add(:zero(known))
  }

  kept
}

pub fn any_of(values: [Value]) -> Value {
  var joined = Value {}
  for value in values { joined = joined.either(value) }
  joined
}

// The sources of the value and of all its parts.
pub fn Value.all_sources(self) -> List<Source> {
  var found = @sources.keys()
  for _, part in @parts { found.append(part.all_sources()) }
  found
}

// How sure it is that a write reaches the value.
pub type Reach =
  | surely
  | perhaps(Doubt)  // The pointer may be to another object.

pub fn Value.write(edit self, route: [Step], take value: Value, reach: Reach) {
  [step, ..] = route else {
    self = match reach {
      :surely => value
      :perhaps(doubt) => value.either(@perhaps_replaced(doubt))
    }

    return
  }

  match step {
    :field(name) => {
      var inner = @part(:field(name))
      inner.write(route[1..], value, reach)
      @parts[:field(name)] = inner
    }
    :target => panic("an address stays inside its object")
  }
}

// What would be a fault if it's still there is unknown once it may have been written over.
fn Value.perhaps_replaced(self, doubt: Doubt) -> Value {
  @map_sources(source => if source is :zero(_) | :original(_) { :unknown(doubt) } else { source })
}

pub fn Value.map_sources(self, change: fn(Source) -> Source) -> Value {
  var changed = Value { sources: tidied(@sources.map(change)) }
  for part, content in @parts { changed.parts[part] = content.map_sources(change) }
  changed
}

// What a Go value may be at some point in a method, in terms of where it came from.
import ./go_source { Doubt }
import ./routes { Route, Step }

// A variable, or something else that the method made.
pub data ObjectId { site: Int }

pub data Address { object: ObjectId, route: Route = [] }

// One thing that a value may be.
pub type Source =
  | zero
  | computed              // a number, a bool or a string that was worked out
  | original(Route)       // the very value that the original has there
  | into_original(Route)  // a pointer to that place in the original
  | address(Address)
  | foreign(Doubt)  // It's been set, but by code that isn't followed.
  | unknown(Doubt)  // It may not even have been set.

pub type Part = field(Text)

// A value is one of its sources, except for the parts that have been set since. So a struct needs
// no room for the fields that nothing has touched. A value with no sources never occurs.
pub data Value { sources: Set<Source> = Set(), parts: Map<Part, Value> = Map() }

pub fn Value.of(source: Source) -> Value { Value { sources: Set.of([source]) } }
pub fn Value.zero() -> Value { Value.of(:zero) }

fn Source.inner(self, step: Step) -> Source {
  match self {
    :original(route) => :original(route + [step])
    :foreign(doubt) => :unknown(doubt)
    else => self
  }
}

// What a part holds if it hasn't been set.
fn Value.implied(self, part: Part) -> Value {
  match part {
    :field(name) => Value { sources: Set.of(@sources.map(source => source.inner(:field(name)))) }
  }
}

pub fn Value.part(self, part: Part) -> Value { @parts.get(part) else @implied(part) }

pub fn Value.at(self, route: [Step]) -> Value {
  [step, ..] = route else return self
  match step {
    :field(name) => @part(:field(name)).at(route[1..])
    :target => panic("an address stays inside its object")
  }
}

// A value that may be either of the two.
pub fn Value.either(take self, other: Value) -> Value {
  for part in Set.of(@parts.keys() + other.parts.keys()) {
    @parts[part] = @part(part).either(other.part(part))
  }

  @sources.add_all(other.sources)
  self
}

pub fn any_of(values: [Value]) -> Value {
  var joined = Value {}
  for value in values { joined = joined.either(value) }
  joined
}

// The sources of the value and of all its parts.
pub fn Value.all_sources(self) -> List<Source> {
  var found = @sources.keys()
  for _, part in @parts { found.append(part.all_sources()) }
  found
}

pub fn Value.write(edit self, route: [Step], take value: Value) {
  [step, ..] = route else {
    self = value
    return
  }

  match step {
    :field(name) => {
      var inner = @part(:field(name))
      inner.write(route[1..], value)
      @parts[:field(name)] = inner
    }
    :target => panic("an address stays inside its object")
  }
}

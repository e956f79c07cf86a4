// What a Go value may be at some point in a method, in terms of where it came from.
part constants, derivations, items

import ./choices { Choice }
import ./facts { Fact }
import ./go_source { Doubt, FunctionId, Position, TypeId }
import ./notes { Note, Notes }
import ./routes { Index, LoopId, Route, Step }
import ./tallies

// A variable, or something else that the method made.
pub data ObjectId {
  site: Int,
  many: LoopId? = none,  // It stands for all that the site made in this loop's earlier iterations.
}

pub fn ObjectId.is_many(self) -> Bool { @many is not none }

pub data Address {
  object: ObjectId,
  route: Route = [],
  is_picked: Bool = false,  // It was read from a container, whose other items may be passed over.
  is_extra: Bool = false,   // It's in an item that was added to a container, besides its own.
}

pub fn Address.then(self, step: Step) -> Address { Address { ..self, route: @route + [step] } }

// What's behind a picked address is picked too, and likewise for an extra.
pub fn Address.view(self, take content: Value) -> Value {
  seen = if @is_extra { content.as_extra() } else { content }
  if @is_picked { seen.picked() } else { seen }
}

// A function, and the parameter that it's given the original in.
pub data Copier { function: FunctionId, parameter: Size = 0 }

// A call that isn't entered. What the copier does to any original is found separately, just once.
pub data Delegation {
  site: Int,
  copier: Copier,
  origin: Route,
  keeps_shape: Bool,  // It doesn't if it takes a node, say, and returns a list of its children.
  scalars: List<(Size, Source)>,  // what its other parameters may be given, unless it's computed
}

// The length of a slice.
pub type Extent =
  | fixed(Int)
  | of_original(Route)  // that of the original's slice or map there
  | unsure
  | part  // It's been cut from a longer one.

pub fn Extent.is_sure(self) -> Bool { self is :fixed(_) | :of_original(_) }

// One thing that a value may be.
pub type Source =
  | zero(known: List<Fact>)    // nil or empty, on paths where all of these facts hold
  | absent(known: List<Fact>)  // items that a container lacks, on such paths
  | number(Int)                // a constant that may be a length
  // true, on paths where these bools of the original's are too, and this is known of its types
  | truth(found: List<Route>, types: List<Fact>)
  // a computed bool, and what it shows of those
  | answer(if_true: List<Fact>, if_false: List<Fact>)
  | constant                      // any other constant
  | computed                      // a number, a bool or a string that was worked out
  | argument(Size)                // one that the copier's caller passed in that parameter
  | count(Extent)                 // a length that was measured
  | position(LoopId, Extent)      // the index of a loop that counts up to that length
  | index                         // that of any other loop, or of an earlier iteration
  | extra(Source)                 // a constant or an index, in an item that was only added
  | original(Route)               // the very value that the original has there
  | converted(Route)              // a number, a string or a character that's converted from that
  | into_original(Route)          // a pointer to that place in the original
  | window(Route, Extent)         // a slice over the items that the original has there
  | address(Address)              // a pointer or a map
  | list(Address, Extent)         // a slice
  | boxed(TypeId, Address)        // an interface
  | delegated(Delegation, Route)  // what the result of that call has there
  | function(FunctionId)
  | foreign(Doubt)  // It's been set, but by code that isn't followed.
  | unknown(Doubt)  // It may not even have been set.

pub type Part = field(Text) | items | keys | current(LoopId) | done(LoopId)

// A value is one of its sources, except for the parts that have been set since. So a struct needs
// no room for the fields that nothing has touched. A value with no sources never occurs.
pub data Value {
  sources: Set<Source> = Set(),
  parts: Map<Part, Value> = Map(),
  notes: Notes = Notes(),
  blanks: Map<TypeId, Choice> = Map(),  // the empty structs that it may hold, as an interface
}

// On some path, the value is the very one that the original has at this route.
pub spec fn Value.has_original(self, route: [Step]) -> Bool {
  any source in @sources { source is :original(own) and own == route }
}

// It has all of the original's that `other` has.
pub spec fn Value.keeps_originals(self, other: Value) -> Bool {
  every source in other.sources { source is not :original(_) or @sources.has(source) }
}

pub fn Value.of(source: Source) -> Value { Value { sources: Set.of([source]) } }
pub fn Value.zero() -> Value { Value.of(:zero([])) }
pub fn Value.of_all(sources: [Source]) -> Value { Value { sources: tidied(sources) } }

// A value that has notes isn't just its sources, so these two say nothing of one.
pub fn Value.only_source(self) -> read Source? {
  if @sources.size != 1 or not @notes.is_empty() { return none }
  for source in @sources { return source }
  none
}

pub fn Value.is_all(self, test: fn(Source) -> Bool) -> Bool {
  @notes.is_empty() and @sources.all(test)
}

pub fn Value.is_empty(self) -> Bool { @sources.is_empty() and @notes.is_empty() }

// The value with more sources, which leave the parts that have been set as they are.
pub fn Value.with_sources(take self, more: [Source]) -> Value {
  claim result.keeps_originals(self)

  if more.is_empty() { self } else { Value { ..self, sources: tidied(@sources.keys() + more) } }
}

pub fn Value.holding(take items: Value) -> Value {
  Value { parts: Map.of_pairs([(:items, items)]) }
}

pub fn Source.inner(self, step: Step) -> Source? {
  match self {
    :original(route) => :original(route + [step])
    :delegated(call, route) => :delegated(call, route + [step])
    :foreign(doubt) => :unknown(doubt)
    :absent(_) => none
    else => self
  }
}

// What a part holds if it hasn't been set.
fn Value.implied(self, part: Part) -> Value {
  step: Step = match part {
    :field(name) => :field(name)
    :items => :item(:all)
    :keys => :key(:all)
    :current(loop_id) => return @part(:items).narrowed(:current(loop_id))
    :done(_) => return @part(:items)
  }

  @derive(source => source.inner(step))
}

pub fn Value.part(self, part: Part) -> Value {
  claim if @parts.get(part) is some(set) { identical(result, set) }

  @parts.get(part) else @implied(part)
}

pub fn Value.at(self, route: [Step]) -> Value {
  claim if route.is_empty() { identical(result, self) }
  claim if route is [:item(:all)] and @parts.get(:items) is some(items) {
    result.keeps_originals(items)
  }

  [step, ..] = route else return self
  match step {
    :field(name) => @part(:field(name)).at(route[1..])
    :item(:all) => @any_item().at(route[1..])
    :item(index) if @part_at(index) is some(part) => @part(part).taken_out().at(route[1..])
    :item(_) => @any_item().picked().taken_out().at(route[1..])
    :key(:all) => @part(:keys).at(route[1..])
    :key(_) => @part(:keys).taken_out().at(route[1..])
    :target | :holding(_) | :somewhere => panic("an address stays inside its object")
  }
}

fn Value.narrowed(self, index: Index) -> Value {
  @map_sources(source => match source {
    :original(_) | :converted(_) => source.map_routes(route => routes.narrowed(route, index))
    else => source
  })
}

// The value stands for all of a container's items, and the result for just some of them.
fn Value.picked(self) -> Value {
  var some_items = @map_sources(source => match source {
    :original(_) | :converted(_) | :window(_, _) | :delegated(_, _) =>
      source.map_routes(route => routes.narrowed(route, :unsure))
    else => source.map_address(address => Address { ..address, is_picked: true })
  })

  some_items.edit_levels((edit level) => level.notes.change_each(note => {
    if note is :stored_for(item) { :stored_for(routes.narrowed(item, :unsure)) } else { note }
  }))

  some_items
}

// Reading an item that a map doesn't have gives zero. An extra is only that in its container.
fn Value.taken_out(self) -> Value {
  var item = tallies.untallied(self).map_sources(source => match source {
    :absent(known) => :zero(known)
    :extra(added) => added
    else => source.map_address(address => Address { ..address, is_extra: false })
  })

  item.change_blanks(choice => choice.taken_out())
  item
}

fn Value.without_absent(take self) -> Value {
  @sources.retain(source => source is not :absent(_))
  self
}

// A value that may be either of the two.
pub fn Value.either(take self, other: Value) -> Value {
  claim result.keeps_originals(self) and result.keeps_originals(other)

  @join([], other, [])
}

// The same, where each of the two is from paths on which some facts hold.
pub fn Value.join(take self, mine: [Fact], other: Value, theirs: [Fact]) -> Value {
  // Only a fact about the original can rule out that a value is the original's.
  claim if mine.is_empty() { result.keeps_originals(self) }
  claim if theirs.is_empty() { result.keeps_originals(other) }

  if self == other { return self }
  if @tracked_loop() is some(one) and other.tracked_loop() is some(another) and one != another {
    @untrack()
    return @join(mine, other, theirs)
  }

  first = @sources.filter_map(source => source.given(mine))
  second = other.sources.filter_map(source => source.given(theirs))
  var notes = @notes_after([], source => source.given(mine))
  notes.add_all(other.notes_after(first, source => source.given(theirs)))
  var joined = Value { sources: tidied(first + second), notes }
  joined.note_inputs(@chosen_by(mine, other) + other.chosen_by(theirs, self))
  for type_id in Set.of(@blanks.keys() + other.blanks.keys()) {
    joined.blanks[type_id] = @choice_of(type_id).join(mine, other.choice_of(type_id), theirs)
  }

  for part in Set.of(@parts_affected(mine) + other.parts_affected(theirs)) {
    content = @part(part).join(mine, other.part(part), theirs)
    if part is :current(_) | :done(_) or content != joined.implied(part) {
      joined.parts[part] = content
    }
  }

  joined
}

// The parts that have been set, and the original's fields that the facts are about.
fn Value.parts_affected(self, known: [Fact]) -> List<Part> {
  var parts = @parts.keys()
  for source in @sources {
    :original(route) = source else continue
    for fact in known {
      tested = fact.route() else continue
      if tested.first_items(route.size) == route and tested.get(route.size) is some(:field(name)) {
        parts.push(:field(name))
      }
    }
  }

  parts
}

// Returns none for a source that can't occur where the facts hold.
fn Source.given(self, known: [Fact]) -> Source? {
  match self {
    :zero(earlier) => :zero(facts.both(earlier, known))
    :absent(earlier) => :absent(facts.both(earlier, known))
    :original(route) if known.any(fact => fact.rules_out(route)) => none
    :original(route) if known.has(:nil(route)) => :zero(copy known)
    else => self
  }
}

// Keeps one `zero`, one `absent` and one `truth`. It drops the zero if that only stands for a value
// of the original's that's nil, so that a value which was only tested is the same afterward.
fn tidied(sources: [Source]) -> Set<Source> {
  claim every source in sources {
    source is :zero(_) | :absent(_) | :truth(_, _) or result.has(source)
  }

  claim if sources is [:address(_)] { identical(result.keys(), sources) }

  var kept = Set<Source>(), zero: List<Fact>? = none, absent: List<Fact>? = none
  var truth: List<Route>? = none, types = List<List<Fact>>()
  for source in sources {
    match source {
      :zero(known) => zero = facts.merged(zero, known)
      :absent(known) => absent = facts.merged(absent, known)
      :truth(found, known) => {
        truth = true_in_both(truth, found)
        types.push(known)
      }
      else => kept.add(source)
    }
  }

  if truth is some(found) { kept.add(:truth(found, facts.in_all(types))) }
  if absent is some(known) { kept.add(:absent(known)) }
  known = zero else return kept
  is_covered = kept.any(source => {
    source is :original(route) and facts.implies(known, :nil(route))
  })

  if not is_covered { kept.add(:zero(known)) }
  kept
}

pub fn any_of(values: [Value]) -> Value {
  claim every value in values { result.keeps_originals(value) }

  if values is [only] and only.parts.is_empty() { return only }
  var joined = Value {}
  for value in values { joined = joined.either(value) }
  joined
}

// The sources of the value and of all its parts.
pub fn Value.all_sources(self) -> List<Source> {
  var found = @sources.keys()
  for _, part in @parts { found.append(part.all_sources()) }
  found
}

pub fn Value.all_notes(self) -> List<Note> {
  var found = @notes.all()
  for _, part in @parts { found.append(part.all_notes()) }
  found
}

pub fn Value.has_source(self, test: fn(Source) -> Bool) -> Bool {
  @sources.any(test) or @parts.any((_, part) => part.has_source(test))
}

// Each branch that goes down a recursive type can double the fields that a value may be from. The
// copy's can be right for just one of them, so beyond this many they aren't told apart.
const max_origins = 16

pub fn Value.limit_origins(edit self) {
  for _, edit part in @parts { part.limit_origins() }
  if @sources.size <= max_origins { return }
  fields = Set.of(@sources.filter_map(source => source.origin()).map(routes.to_last_field))
  if fields.size > max_origins {
    var blurred = @map_own_sources(source => source.map_routes(route => routes.blurred(route)))
    blurred.notes.change_each(note => note.map_route(route => routes.blurred(route)))
    self = Value { ..blurred, parts: @parts }
  }
}

// The part of the original that a source is, points to or is made from.
pub fn Source.origin(self) -> Route? {
  match self {
    :original(route) | :converted(route) | :into_original(route) | :window(route, _) => route
    :delegated(call, route) => call.origin + route
    else => none
  }
}

// How sure it is that a write reaches the value.
pub type Reach =
  | surely
  | some_items  // It stands for all the items of a container, and only some are written.
  | perhaps     // The pointer may be to another object.

pub fn Value.write(edit self, route: [Step], take value: Value, reach: Reach, here: Position) {
  claim if route.is_empty() { @keeps_originals(value) }
  claim if route is [:item(:all | :unsure)] {
    @parts.get(:items) is some(items) and items.keeps_originals(value)
  }

  [step, ..] = route else {
    self = if reach == :surely { value } else { value.either(@overwritten(reach, here)) }
    return
  }

  some_items: Reach = if reach == :surely { :some_items } else { reach }
  (part, inner_reach): (Part, Reach) = match step {
    :field(name) => (:field(name), reach)
    :item(:all) => (:items, reach)
    :item(index) if @part_at(index) is some(current) => (current, reach)
    :item(_) => (:items, some_items)
    :key(_) => (:keys, some_items)
    :target | :holding(_) | :somewhere => panic("an address stays inside its object")
  }

  if part == :items { @untrack() }

  // Only a map gains an item by a write.
  var inner = if @parts.has(:keys) { @part(part).without_absent() } else { @part(part) }
  inner.write(route[1..], value, inner_reach, here)
  @parts[part] = inner
}

// What's left of a value that may have been written over. There's then no telling whether it's
// empty. If only some items were written, the rest are still the original's.
fn Value.overwritten(self, reach: Reach, here: Position) -> Value {
  doubt = Doubt { position: here, reason: "which places are written" }
  var left = @map_sources(source => {
    if source is :zero(_) or source is :original(_) and reach == :perhaps {
      :unknown(doubt)
    } else {
      source
    }
  })

  left.change_blanks(choice => choice.overwritten())
  left
}

// The container still lacks items only if both it and what's added may.
pub fn Value.add_items(edit self, take added: Value) {
  claim @parts.get(:items) is some(items) and items.keeps_originals(added)

  @untrack()
  var before = @part(:items)

  // Beside plain items, what an earlier loop computed for just some of them is only added.
  if added.absence() is none {
    before.notes.retain(note => not (note is :stored_for(item) and routes.is_partial(item)))
  }

  lacking = match (before.absence(), added.absence()) {
    (some(first), some(second)) => Value.of(:absent(facts.both(first, second)))
    else => Value {}
  }

  @parts[:items] = before.without_absent().either(added.without_absent()).either(lacking)
}

// What's known on the paths where a container lacks these items, if there are any such.
pub fn Value.absence(self) -> List<Fact>? {
  for source in @sources {
    if source is :absent(known) { return known }
  }

  none
}

// The result has no parts.
fn Value.map_own_sources(self, change: fn(Source) -> Source) -> Value {
  Value {
    sources: tidied(@sources.map(change)),
    notes: @notes_after([], source => change(source)),
    blanks: copy @blanks,
  }
}

pub fn Value.map_sources(self, change: fn(Source) -> Source) -> Value {
  var changed = @map_own_sources(change)
  for part, content in @parts { changed.parts[part] = content.map_sources(change) }
  changed
}

// Changes each route into the original.
pub fn Value.map_routes(self, change: fn(Route) -> Route) -> Value {
  var changed = @map_own_sources(source => source.map_routes(change))
  changed.notes.change_each(note => note.map_route(change))
  for _, edit choice in changed.blanks { choice = choice.map_routes(change) }
  for part, content in @parts { changed.parts[part] = content.map_routes(change) }
  changed
}

pub fn Value.choice_of(self, blank: TypeId) -> Choice { @blanks.get(blank) else Choice {} }

fn Value.change_blanks(edit self, change: fn(Choice) -> Choice) {
  @edit_levels((edit level) => for _, edit choice in level.blanks { choice = change(choice) })
}

// A value's levels are itself and all of its parts, however deep.
pub fn Value.levels(self) -> List<read Value> {
  var found: List<read Value> = [self]
  for _, part in @parts { found.append(part.levels()) }
  found
}

fn Value.edit_levels(edit self, change: fn(edit Value)) {
  change(edit self)
  for _, edit part in @parts { part.edit_levels(change) }
}

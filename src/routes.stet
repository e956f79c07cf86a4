// A route leads from a value to one of the values inside it.

pub type Step =
  | field(Text)
  | target       // what a pointer points to
  | item(Index)  // of a slice, an array or a map
  | key(Index)
  | holding(Text)  // what an interface holds, if its type has this name
  | somewhere      // any number of steps

pub type LoopId = Int

// Which of a container's items are meant.
pub type Index =
  | all
  | current(LoopId)  // the one that a loop is at
  | earlier(LoopId)  // those that it has been at
  | unsure           // some of them

pub type Route = List<Step>

// The route as a person would write it, such as ".Style.Fonts".
pub fn text(route: [Step]) -> Text {
  route
    .map(step => match step {
      :field(name) => ".{name}"
      :target | :somewhere => ""
      :item(_) => "[]"
      :key(_) => "[key]"
      :holding(name) => ".({name})"
    })
    .join("")
}

// Splits a route around its last field, and returns the text before that, and its name.
pub fn last_field(route: [Step]) -> (Text, Text)? {
  at = try route.find_last_where(step => step is :field(_))
  (text(outline(route[..at])), text(route[at..at + 1]))
}

pub fn to_last_field(route: [Step]) -> Route {
  at = route.find_last_where(step => step is :field(_)) else return []
  copy route[..at + 1]
}

// Two routes lead to the same place if this is the same for both.
pub spec fn place_of(route: [Step]) -> [Step] {
  route.filter(step => step is :field(_) | :item(_) | :key(_) | :somewhere).map(step => match step {
    :item(_) => :item(:all)
    :key(_) => :key(:all)
    else => step
  })
}

// The route as it's written, without its indexes or the steps that Go takes by itself.
pub fn outline(route: [Step]) -> Route {
  claim result == place_of(route)

  map_indexes(route.filter(step => step is not :target | :holding(_)), _ => :all)
}

// The pointers that a route goes through after the last step of its outline.
pub fn final_targets(route: [Step]) -> Route {
  last = route.find_last_where(step => step is not :target | :holding(_)) else -1
  route[last + 1..].filter(step => step is :target)
}

// Whether a route leads to the same place as `outer` does, or inside it.
pub fn is_within(route: [Step], outer: [Step]) -> Bool {
  claim result == place_of(outer).is_prefix_of(place_of(route))

  start = outline(outer)
  outline(route).first_items(start.size) == start
}

// Whether one route may lead to the same value as the other does, or through it.
pub fn may_overlap(first: [Step], second: [Step]) -> Bool {
  for at, step in first.first_items(second.size) {
    is_apart = match (step, second[at]) {
      (:item(:earlier(one)), :item(:current(other))) => one == other
      (:item(_), :item(_)) | (:key(_), :key(_)) => false
      else => step != second[at]
    }

    if is_apart { return false }
  }

  true
}

// `place` is at or inside `field`. Returns the name of another field of the same struct, if
// `origin` leads through that one, and then through the same fields as `place` does.
pub fn neighbor(field: [Step], place: [Step], origin: [Step]) -> Text? {
  own = outline(field)
  [.., :field(own_name)] = own else return none
  (from, at) = (outline(origin), own.size - 1)
  :field(name) = try from.get(at) else return none
  if name == own_name or from[..at] != own[..at] { return none }
  if fields_in(from[own.size..]) == fields_in(outline(place)[own.size..]) { name } else { none }
}

fn fields_in(route: [Step]) -> Route { route.filter(step => step is :field(_)) }

// Whether two routes with the same outline find different types in one interface.
pub fn differ_in_type(first: [Step], second: [Step]) -> Bool {
  others = held_types(second)
  held_types(first).any((at, name) => others.get(at) is some(other) and other != name)
}

// The types' names without their stars, by how far along the route's outline they are.
fn held_types(route: [Step]) -> Map<Int, Text> {
  claim if route.all(step => step is not :holding(_)) { result.is_empty() }

  var names = Map<Int, Text>()
  for at, step in route {
    if step is :holding(name) { names[outline(route[..at]).size] = name.trim_prefix("*") }
  }

  names
}

pub fn map_indexes(route: [Step], change: fn(Index) -> Index) -> Route {
  route.map(step => match step {
    :item(index) => :item(change(index))
    :key(index) => :key(change(index))
    else => step
  })
}

// Whether the route leads to the value that it starts from, and not to a part of that.
pub fn is_whole(route: [Step]) -> Bool { route.all(step => step is :target | :holding(_)) }

// Whether the route leads to just one value.
pub fn is_definite(route: [Step]) -> Bool {
  route.all(step => match step {
    :item(index) | :key(index) => index is :current(_)
    else => step is not :somewhere
  })
}

pub fn has_index(route: [Step], index: Index) -> Bool {
  route.has(:item(index)) or route.has(:key(index))
}

pub fn has_current(route: [Step]) -> Bool {
  route.any(step => step is :item(:current(_)) | :key(:current(_)))
}

// Whether some of a container's items may have been passed over.
pub fn is_partial(route: [Step]) -> Bool { has_index(route, :unsure) }

// If a container's items are all those at `route`, this is the route of the one at `index`.
pub fn narrowed(route: [Step], index: Index) -> Route {
  var narrow = copy route
  if route.find(:item(:all)) is some(at) { narrow[at] = :item(index) }
  narrow
}

pub fn from_last_field(route: [Step]) -> Route? {
  copy route[try route.find_last_where(step => step is :field(_))..]
}

// Forgets all but the last field. There are only so many such routes.
pub fn blurred(route: [Step]) -> Route {
  var short: Route = [:somewhere]
  if route.last_where(step => step is :field(_)) is some(field) { short.push(field) }
  short
}

// Whether `other` goes through the same index as the item that a route ends with.
pub fn share_last_index(route: [Step], other: [Step]) -> Bool {
  route is [.., :item(index)] and has_index(other, index)
}

// The route to the key of the item that a route ends with.
pub fn key_of(take route: Route) -> Route {
  if route is [.., :item(index)] { route[route.size - 1] = :key(index) }
  route
}

// The route to only some of the items, in place of the one that it ends with.
pub fn some_of(route: [Step]) -> Route { route[..route.size - 1] + [:item(:unsure)] }

// If a route leads to what an interface holds, or its target, these are the way there and the type.
pub fn to_interface(route: [Step]) -> (Route, Text)? {
  at = try route.find_last_where(step => step is not :target)
  if route[at] is :holding(name) { (copy route[..at], copy name) } else { none }
}

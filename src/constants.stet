// A constant has nothing of the original's. But `true` is a bool's only value besides zero, so it's
// as good as a copy of one that's been found to be true.
part of values

// Whether it's a zero, or items that a container lacks.
pub fn Source.is_nothing(self) -> Bool { self is :zero(_) | :absent(_) }

// Whether it's a constant other than zero.
pub fn Source.is_constant(self) -> Bool { self is :constant | :number(_) | :truth(_, _) }

// An extra counts too, since it's made from one of those or is as good as one. A caller that needs
// more or fewer sources than these starts from this, and says why.
pub fn Source.is_nothing_or_constant(self) -> Bool {
  @is_nothing() or @is_constant() or self is :extra(_)
}

pub fn Source.is_index(self) -> Bool { self is :position(_, _) | :index }

// The value as an item that's added to a container, where its constants stand in for nothing.
pub fn Value.as_extra(self) -> Value {
  claim result.keeps_originals(self)

  var extra = @map_own_sources(source => match source {
    :zero(_) | :absent(_) => :extra(:zero([]))
    :function(_) => :extra(source)  // It may be taken out again, and called.
    _ if source.is_constant() => :extra(:constant)
    _ if source.is_index() => :extra(:index)
    else => source.map_address(address => Address { ..address, is_extra: true })
  })

  for _, edit choice in extra.blanks { choice = choice.as_extra() }
  for part, content in @parts { extra.parts[part] = content.as_extra() }
  extra
}

// Gives a map an entry that's none of the original's, so it still lacks any that it did.
pub fn Value.add_entry(edit self, key: Value, item: Value) {
  @parts[:keys] = @part(:keys).either(key)
  for part, edit content in @parts {
    if part != :keys { content = content.either(item) }
  }
}

// The original's bools that are true if this value is.
pub fn Value.implies_true(self) -> List<Route> {
  if not @notes.is_empty() { return [] }
  var common: List<Route>? = none
  for source in @sources {
    match source {
      :zero(_) => {}
      :original(route) if routes.is_definite(route) => common = true_in_both(common, [route])
      :truth(found, _) => common = true_in_both(common, found)
      else => return []
    }
  }

  common else []
}

// These bools of the original's have just been found to be true.
pub fn Value.learn_true(edit self, found: [Route]) {
  for _, edit part in @parts { part.learn_true(found) }
  if not @sources.any(source => source is :truth(_, _)) { return }
  @sources = Set.of(@sources.map(source => {
    :truth(earlier, types) = source else return source
    :truth(Set.of(earlier + found).keys(), types)
  }))
}

// The two may be about different items of one container.
fn true_in_both(take earlier: List<Route>?, found: [Route]) -> List<Route> {
  first = earlier else return copy found
  common = Set.of(first.map(routes.outline)).intersection(Set.of(found.map(routes.outline)))
  Set.of(first + found).keys().filter(route => common.has(routes.outline(route)))
}

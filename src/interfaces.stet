// The values that interfaces hold.
part of heap

// What an interface holds, if that has this type. `or_zero` is for `v, ok := x.(T)`.
pub fn Heap.unbox(self, value: Value, type_id: TypeId, name: Str, or_zero: Bool = false) -> Value {
  value.derive_any(value.sources.map(source => match source {
    :boxed(held, address) if held == type_id => @load(Value.of(:address(address)))
    :boxed(_, _) => if or_zero { Value.zero() } else { Value {} }
    :zero(_) => if or_zero { Value.of(source) } else { Value {} }
    :original(route) if or_zero => Value.of_all([:original(route + [:holding(name)]), :zero([])])
    else => Value.of(source.inner(:holding(name)) else panic("an interface isn't a container"))
  }))
}

// Whether an interface may hold a value of this type, and whether it may not.
pub fn may_hold(value: Value, type_id: TypeId) -> (Bool, Bool) {
  is_ruled_out =
    value.is_all(source => source is :zero(_) or source is :boxed(held, _) and held != type_id)
  is_sure = value.is_all(source => source is :boxed(held, _) and held == type_id)
  (not is_ruled_out, not is_sure)
}

// What was put in an interface by one of the `spellings` may be taken out as this type.
pub fn respelled(take value: Value, type_id: TypeId, spellings: [TypeId]) -> Value {
  for source in value.sources.keys() {
    if source is :boxed(held, address) and spellings.has(held) {
      value.sources.add(:boxed(type_id, address))
    }
  }

  value
}

// The original's interface that a value surely has the same type as.
pub fn Heap.interface_behind(self, value: Value) -> Route? {
  var found = Set<Route>()
  for source in value.sources {
    match source {
      :zero(_) => {}
      :original(route) => found.add(route)
      :boxed(_, address) if @content_at(address).only_source() is some(:original(held)) =>
        found.add((try routes.to_interface(held)).0)
      else => return none
    }
  }

  [route] = found.keys() else return none
  is_nil = Fact.nil(route)
  is_same = value.is_all(
    source => source is not :zero(_) or source is :zero(known) and facts.implies(known, is_nil)
  )
  if is_same and routes.is_definite(route) { route } else { none }
}

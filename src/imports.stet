// Imported code isn't followed. It may keep or change what it's given, and no more than that.
part of follow

fn Follower.hand_over(edit self, doubt: Doubt, operands: [Value]) -> Value {
  given = operands.flat_map(value => @state.heap.lend(value, doubt))
  var in_part = Set<Int>(), in_whole = Set<Int>()
  for source in given.flat_map(value => @state.heap.sources_within(value)) {
    :delegated(call, route) = source else continue
    if routes.is_whole(route) { in_whole.add(call.site) } else { in_part.add(call.site) }
  }

  @partly_given.add_all(in_part.difference(in_whole))
  @give_up(doubt, given)
}

fn Follower.lose_track(edit self, doubt: Doubt, given: [Value]) -> Value {
  _ = @hand_over(doubt, given)
  Value.of(:unknown(doubt))
}

// Where a value is from can still be told once its type is opaque, but not what it refers to.
fn Follower.hide(edit self, doubt: Doubt, take value: Value) -> Value {
  refers = value.sources.any(source => {
    source is :address(_) | :list(_, _) | :boxed(_, _) | :into_original(_) | :window(_, _)
  })

  if refers or not value.parts.is_empty() { @lose_track(doubt, [value]) } else { value }
}

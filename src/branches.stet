// Splits the state at a condition, and joins the paths again afterward.
part of follow

// What's known at one point in the code, over all the paths that reach it.
type State {
  heap: Heap = Heap {},
  facts: List<Fact> = [],
  found_true: List<Route> = [],  // bools of the original's
  is_reached: Bool = true,
}

// The facts that only one side knows are lost here, so they're first applied to that side's values.
fn State.join(edit self, take other: State) {
  if not other.is_reached { return }
  if not @is_reached {
    self = other
    return
  }

  common = facts.in_common(@facts, other.facts)
  mine = @facts.filter(fact => not facts.implies(common, fact))
  theirs = other.facts.filter(fact => not facts.implies(common, fact))
  @heap.join(mine, other.heap, theirs)
  @facts = common
  @found_true.retain(route => other.found_true.has(route))
}

// Sets the current path aside until the end of a block.
fn Follower.leave(edit self, label: Label) {
  @add_jump(label, @state)
  @state.is_reached = false
}

fn Follower.add_jump(edit self, label: Label, take state: State) {
  if edit @jumps.get(label) is some(earlier) { earlier.join(state) } else { @jumps[label] = state }
}

fn Follower.branch(edit self, condition: Condition, then: [Statement], otherwise: [Statement]) {
  if_false = @split(condition)
  @run_all(then)
  after_then = replace(edit @state, if_false)
  @run_all(otherwise)
  @state.join(after_then)
}

// Goes on along the paths where the condition holds, and returns the state of the others.
fn Follower.split(edit self, condition: Condition) -> State {
  match condition {
    :is_zero(:content(place)) => {
      pointer = @locate(place)
      value = @state.heap.load(pointer)
      if value.only_source() is some(:zero(_)) { @has_found_nil = true }
      otherwise = @split_at_zero(value)
      @state.heap.learn_nil(pointer, @here)
      otherwise
    }
    :is_zero(:length(container)) => @split_at_empty(@value(container))
    :is_positive(:length(container)) => {
      if_positive = @split_at_empty(@value(container))
      replace(edit @state, if_positive)
    }
    :is_zero(operand) => @split_at_zero(@value(operand))
    :is_true(operand) => {
      value = @value(operand)
      var if_true = @split_at_zero(value)
      if_true.learn_true(value.implies_true())
      if_true.facts = facts.refined(if_true.facts, types_if_true(value))
      replace(edit @state, if_true)
    }
    :is_positive(operand) => {
      // Only a length can't be negative.
      value = @value(operand)
      is_length = value.is_all(source => source is :zero(_) | :number(_) | :count(_))
      if_positive = @split_at_zero(if is_length { value } else { Value.of(:computed) })
      replace(edit @state, if_positive)
    }
    :holds(operand, type_id, interface) =>
      @split_at_type(@tested_for(type_id, operand), type_id, interface)
    :negation(inner) => {
      if_false = @split(inner)
      replace(edit @state, if_false)
    }
    :conjunction(first, second) => {
      var if_false = @split(first)
      if @state.is_reached { if_false.join(@split(second)) }
      if_false
    }
  }
}

// Evaluates an interface that's about to be asked for a value of this type.
fn Follower.tested_for(edit self, type_id: TypeId, operand: Expr) -> Value {
  value = @value(operand)
  heap.respelled(value, type_id, @package.types[type_id].spellings)
}

fn Follower.split_at_zero(edit self, value: Value) -> State {
  var otherwise = copy @state
  if value.is_empty() { return otherwise }
  if value.is_all(source => source is :zero(_)) { otherwise.is_reached = false }
  match value.sources.keys()
      .filter(source => could_be_zero(source) and not @state.heap.is_made(source)) {
    [] => @state.is_reached = false
    [only] => if @copiers_behind(value).all(copier => @is_nil_only_for_nil(copier)) {
      @state.facts = facts.both(@state.facts, facts_if_zero(only))
    }
    else => {}
  }

  types = @types_if_zero(value)
  @state.facts = facts.refined(@state.facts, types)
  otherwise
}

fn Follower.split_at_empty(edit self, container: Value) -> State {
  otherwise = @split_at_zero(@state.heap.length_of(container))
  if container.sources.any(source => heap.object_of(source) is not none) {
    @state.facts = facts.both(@state.facts, @state.heap.facts_if_empty(container))
  }

  otherwise
}

// Whether a value from this source might turn out to be zero when the method runs.
fn could_be_zero(source: Source) -> Bool {
  match source {
    :number(_) | :truth(_, _) | :count(:fixed(_)) => false
    :address(_) | :into_original(_) | :boxed(_, _) | :function(_) => false
    else => true
  }
}

fn facts_if_zero(source: Source) -> List<Fact> {
  found: List<Fact> = match source {
    :original(route) => [:nil(route)]
    :count(:of_original(route)) | :list(_, :of_original(route)) => [:empty(route)]
    :zero(known) => known
    else => []
  }

  found.filter(
    fact => fact is :nil(route) | :empty(route) | :holds(route, _) and routes.is_definite(route)
  )
}

// This applies to a `true` that's already been stored too, such as a default.
fn State.learn_true(edit self, found: [Route]) {
  if found.is_empty() { return }
  for route in found { @found_true.push_unique(route) }
  for _, edit object in @heap.objects { object.content.learn_true(found) }
}

// A write to the original may fill a place that was found to be empty.
fn State.forget_facts(edit self, written: Value) {
  for source in written.sources {
    (:original(route) | :into_original(route)) = source else continue
    @facts.retain(fact => not fact.is_about(tested => {
      tested.first_items(route.size) == route.first_items(tested.size)
    }))
  }
}

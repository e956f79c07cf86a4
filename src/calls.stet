// Follows a call into the function's body, with variables of its own.
part of follow

fn Follower.call(edit self, site: Site, callee: Value, arguments: [Value]) -> Value {
  some(:function(id)) = callee.only_source() else return @call_unfollowed(
    Doubt { position: @here, reason: "a call of a function value" },
    arguments,
  )

  if @stack.has(id) { @recursive.add(id) }
  if @delegate(site, id, arguments) is some(result) { return result }

  // Entering such a function again from elsewhere would try every order of the calls.
  if @stack.has(id) { @tangled.add(id) }
  if @tangled.has(id) {
    reason = "a recursive call of {@package.functions[id].name}"
    return @call_unfollowed(Doubt { position: @here, reason }, arguments)
  }

  (caller, here, older) = (@frame, copy @here, @state.heap.objects.size)
  @frame = @object_id(site).site
  result = @enter(id, arguments)
  @frame = caller
  @here = here
  @state.heap.sweep(older, result, @here)
  result
}

// A call that copies a part of the original needn't be entered, which is how recursion ends.
fn Follower.delegate(edit self, site: Site, id: FunctionId, arguments: [Value]) -> Value? {
  package = @package
  function = package.functions[id]
  is_recursive = @recursive.has(id)
  if not is_recursive and not looks_like_copier(package, function) { return none }

  is_scalar = function.parameters.map(each => package.types[each.type_id].shape is :scalar)
  [result] = function.results else return none
  shape = package.types[result.type_id].shape
  if shape is :scalar or is_scalar.count(each => not each) != 1 { return none }
  copier = Copier { function: id, parameter: try is_scalar.find(false) }
  origins = try @origins(arguments[copier.parameter], is_recursive)
  if origins.any(route => @state.heap.has_changed(route)) { return none }
  number = @object_id(site).site
  if @entered.has(number) and not @stack.has(id) { return none }
  @state.forget_facts(arguments[copier.parameter])

  keeps_shape =
    may_stand_for(package, result.type_id, function.parameters[copier.parameter].type_id)
  doubt = Doubt { position: @here, reason: "what's passed to {function.name}" }
  scalars = traced_scalars(arguments, copier, doubt)
  calls = origins.map(origin => Delegation { site: number, copier, origin, keeps_shape, scalars })
  nil = Value.of_all(arguments[copier.parameter].sources.keys().filter(each => each is :zero(_)))
  delegated = Value.of_all(calls.map(call => :delegated(call, [])))
  if shape is not :pointer(_) { return delegated.either(nil) }

  // The caller may set fields of the result, such as a child's pointer to its parent.
  content = Value.of_all(calls.map(call => :delegated(call, [:target])))
  pointer = Value.of(:address(@allocate(site, Object { content, delegated })))
  if_nil = Value.of_all(origins.map(route => :zero([
    :empty(route),
    :nothing_left(routes.outline(route)),  // It may be given *p.
  ])))
  pointer.either(if_nil).either(nil)
}

// The copiers whose results a pointer may be.
fn Follower.copiers_behind(self, pointer: Value) -> List<Copier> {
  pointer.sources.filter_map(heap.object_of)
    .flat_map(id => @state.heap.objects[id].delegated.sources.keys())
    .filter_map(source => if source is :delegated(call, _) { call.copier } else { none })
}

// Whether a nil result shows that a copier was given nothing, as a getter's doesn't. Its recursive
// calls are assumed to pass while it's looked at.
fn Follower.is_nil_only_for_nil(edit self, copier: Copier) -> Bool {
  if @nil_answers.get(copier) is some(answer) { return answer }
  var inner = Follower { package: @package, here: copy @here, nil_answers: @nil_answers }
  inner.nil_answers[copier] = true
  passes = inner.outcome(copier).result.sources.all(source => {
    not could_be_zero(source) or facts_if_zero(source).any(fact => fact is :nil([]) | :empty([]))
  })

  for other, answer in inner.nil_answers {
    if passes or not answer { @nil_answers[other] = answer }
  }

  @nil_answers[copier] = passes
  passes
}

// The sources of a copier's other arguments, by parameter, apart from those that count as computed.
// Each is listed once, or the list would keep growing in a loop that passes on the last result.
fn traced_scalars(arguments: [Value], copier: Copier, doubt: Doubt) -> List<(Size, Source)> {
  var traced = List<(Size, Source)>()
  for at, argument in arguments {
    if at == copier.parameter { continue }
    for source in argument.sources {
      match source {
        :original(_) | :converted(_) | :argument(_) => traced.push_unique((at, source))
        :number(_) | :truth(_, _) | :constant => traced.push_unique((at, :constant))
        :computed | :answer(_, _) | :count(_) | :position(_, _) | :index | :foreign(_) => {}
        :zero(_) => traced.push_unique((at, :unknown(Doubt { ..doubt, is_about_zero: true })))
        else => traced.push_unique((at, :unknown(doubt)))
      }
    }
  }

  traced
}

// It takes a struct or an interface, and returns another. A helper for a slice or a map is entered,
// since its caller often goes on to replace the items.
fn looks_like_copier(package: Package, function: Function) -> Bool {
  ([parameter], [result]) = (function.parameters[..], function.results[..]) else return false
  copied = package.without_pointer(result.type_id)
  match package.types[copied].shape {
    :record(_) => copied == package.without_pointer(parameter.type_id)
    :interface(_) => true
    else => false
  }
}

fn may_stand_for(package: Package, result: TypeId, given: TypeId) -> Bool {
  shape = package.types[package.without_pointer(result)].shape
  shape is :interface(_) or shape == package.types[package.without_pointer(given)].shape
}

// The parts of the original that an argument may be, or none if it may be anything else but nil.
// With `sees_variables`, a pointer to a variable that holds such a part counts too.
fn Follower.origins(self, argument: Value, sees_variables: Bool) -> List<Route>? {
  if not argument.parts.is_empty() or not argument.notes.is_empty() { return none }
  var found = List<Route>()
  for source in argument.sources {
    match source {
      :zero(_) => {}
      :original(route) | :into_original(route) if not routes.is_whole(route) => found.push(route)
      :address(_) if sees_variables =>
        found.append(try @origins(@state.heap.load(Value.of(source)), false))
      else => return none
    }
  }

  if found.is_empty() { none } else { found }
}

// Evaluates a pointer, a slice or a map that's about to be looked into. What's behind one in a
// delegated call's result isn't known here, and a write to it would be missed.
fn Follower.opened(edit self, expr: Expr) -> Value {
  value = @value(expr)
  if not value.sources.any(source => source is :delegated(_, _)) { return value }
  doubt = Doubt { position: @here, reason: "a use of the inside of another function's copy" }
  @state.heap.spoil(value, doubt)
  value.map_sources(source => if source is :delegated(_, _) { :unknown(doubt) } else { source })
}

// Several results are returned as a record, whose members are named 0, 1 and so on.
fn Follower.enter(edit self, id: FunctionId, arguments: [Value]) -> Value {
  package = @package
  function = package.functions[id]
  match function.body {
    :unfollowed(doubt) => return @call_unfollowed(doubt, arguments)
    :followed(body) => {
      for at, parameter in function.parameters { _ = @declare(parameter.site, arguments[at]) }
      for result in function.results { _ = @declare(result.site, Value.zero()) }
      @stack.push(id)
      @run(body)
      _ = @stack.pop()
    }
  }

  var results = Value {}
  for at, result in function.results {
    pointer = @variable(result.site)
    results.parts[:field("{at}")] = @state.heap.load(pointer)
  }

  if function.results.size == 1 { results.part(:field("0")) } else { results }
}

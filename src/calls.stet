// Follows a call into the function's body, with variables of its own.
part of follow

fn Follower.call(edit self, site: Site, callee: Value, arguments: [Value]) -> Value {
  [:function(id)] = callee.sources.keys()
    else return @give_up(Doubt { position: @here, reason: "a call of a function value" }, arguments)

  // Entering a function again once it's known to recurse would try every order of the calls.
  if @stack.has(id) { @recursive.add(id) }
  if @recursive.has(id) {
    reason = "a recursive call of {@package.functions[id].name}"
    return @give_up(Doubt { position: @here, reason }, arguments)
  }

  (caller, here, older) = (@frame, copy @here, @state.heap.objects.size)
  @frame = @object_id(site).site
  result = @enter(id, arguments)
  @frame = caller
  @here = here
  @state.heap.sweep(older, result)
  result
}

// Several results are returned as a record, whose members are named 0, 1 and so on.
fn Follower.enter(edit self, id: FunctionId, arguments: [Value]) -> Value {
  package = @package
  function = package.functions[id]
  match function.body {
    :unfollowed(doubt) => return @give_up(doubt, arguments)
    :followed(body) => {
      for at, parameter in function.parameters { _ = @declare(parameter.site, arguments[at]) }
      for result in function.results { _ = @declare(result.site, Value.zero()) }
      @stack.push(id)
      @run(body)
      _ = @stack.pop()
    }
  }

  var results = Value {}
  for at, result in function.results {
    pointer = @variable(result.site)
    results.parts[:field("{at}")] = @state.heap.load(pointer)
  }

  if function.results.size == 1 { results.part(:field("0")) } else { results }
}

// Code that isn't followed may keep or change whatever it's given, and may return anything.
fn Follower.give_up(edit self, doubt: Doubt, given: [Value]) -> Value {
  for value in given { @state.heap.let_out(value, Leak { doubt }) }
  Value.of(:foreign(doubt))
}

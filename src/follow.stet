// Follows a function's statements for every original at once, to find what it may return.
part branches

import ./facts { Fact }
import ./go_source {
  Condition, Doubt, Expr, Function, FunctionId, Label, Package, Place, Position, Site, Statement,
}
import ./heap { Heap, Leak, Object, field_pointer }
import ./values { Address, ObjectId, Source, Value }

// What a function returns, and the objects that that refers to.
pub data Outcome { result: Value, heap: Heap }

type Follower {
  package: read Package,
  here: Position,
  state: State = State {},
  jumps: Map<Label, State> = Map(),  // the paths that have left for the end of each open block
}

// Follows a method whose receiver is the original.
pub fn outcome_of(package: Package, id: FunctionId) -> Outcome {
  function = package.functions[id]
  var follower = Follower { package, here: function.position }
  other = Value.of(:foreign(Doubt { position: function.position, reason: "a parameter" }))
  var arguments = List.filled(function.parameters.size, other)
  arguments[0] = Value.of(:original([]))
  result = follower.enter(function, arguments)

  // A function that always panics makes no copy to find fault with, but that isn't a pass.
  if not follower.state.is_reached {
    doubt = Doubt { position: function.position, reason: "a function that never returns" }
    return Outcome { result: Value.of(:unknown(doubt)), heap: Heap {} }
  }

  Outcome { result, heap: follower.state.heap }
}

fn Follower.enter(edit self, function: Function, arguments: [Value]) -> Value {
  match function.body {
    :unfollowed(doubt) => return @give_up(doubt, arguments)
    :followed(body) => {
      for at, parameter in function.parameters { _ = @declare(parameter.site, arguments[at]) }
      for result in function.results { _ = @declare(result.site, Value.zero()) }
      @run(body)
    }
  }

  @state.heap.load(@variable(function.results[0].site))
}

// Code that isn't followed may keep or change whatever it's given, and may return anything.
fn Follower.give_up(edit self, doubt: Doubt, given: [Value]) -> Value {
  for value in given { @state.heap.let_out(value, Leak { doubt }) }
  Value.of(:foreign(doubt))
}

// Returns a pointer to a variable.
fn Follower.variable(self, site: Site) -> Value {
  Value.of(:address(Address { object: ObjectId { site } }))
}

fn Follower.declare(edit self, site: Site, take content: Value) -> Value {
  @state.heap.objects[ObjectId { site }] = Object { content }
  @variable(site)
}

fn Follower.run_all(edit self, statements: [Statement]) {
  for statement in statements { @run(statement) }
}

fn Follower.run(edit self, statement: Statement) {
  if not @state.is_reached { return }
  @here = statement.position
  match statement.action {
    :declare(site, initial) => _ = @declare(site, @value(initial))
    :assign(places, exprs) => {
      pointers = places.map(place => @locate(place))
      values = @values(exprs)
      for at, pointer in pointers {
        @state.heap.store(pointer, values[at], statement.position)
        @state.forget_facts(pointer)
      }
    }
    :evaluate(operand) => _ = @value(operand)
    :block(label, body) => {
      @run_all(body)
      if @jumps.swap_remove(label) is some(jumped) { @state.join(jumped) }
    }
    :leave(label) => @leave(label)
    :branch(condition, then, otherwise) => @branch(condition, then, otherwise)
    :stop => @state.is_reached = false
  }
}

// Returns a pointer to a place.
fn Follower.locate(edit self, place: Place) -> Value {
  match place {
    :local(site) => @variable(site)
    :temporary(site, initial) => @declare(site, @value(initial))
    :global(doubt) => Value.of(:foreign(doubt))
    :target(pointer) => @value(pointer)
    :member(owner, name) => field_pointer(@locate(owner), name)
  }
}

fn Follower.values(edit self, exprs: [Expr]) -> List<Value> { exprs.map(expr => @value(expr)) }

fn Follower.value(edit self, expr: Expr) -> Value {
  match expr {
    :zero => Value.zero()
    :computed(operands) => {
      _ = @values(operands)
      Value.of(:computed)
    }
    :test(condition) => {
      @branch(condition, [], [])
      Value.of(:computed)
    }
    :content(place) => {
      pointer = @locate(place)
      @state.heap.load(pointer)
    }
    :address(place) => @locate(place)
    :record(members) => {
      var record = Value.zero()
      for member in members { record.parts[:field(member.name)] = @value(member.value) }
      record
    }
    :unfollowed(doubt, operands) => @give_up(doubt, @values(operands))
  }
}

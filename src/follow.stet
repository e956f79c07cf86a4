// Follows a function's statements for every original at once, to find what it may return.
part blanks, branches, calls, loops, unfollowed

import ./choices { Choice }
import ./facts { Fact }
import ./go_source {
  Condition, Doubt, Expr, Function, FunctionId, Label, Loop, LoopKind, Package, Place, Position,
  Site, Statement, TypeId,
}
import ./heap { Heap, Leak, Object, field_pointer }
import ./routes { Index, LoopId, Route, Step }
import ./sharing
import ./tallies { OpenLoop, Storing, items_at }
import ./values {
  Address, Copier, Delegation, Extent, ObjectId, Part, Progress, Source, Value, any_of, index_after,
}

// What a function returns, and the objects that that refers to.
pub data Outcome { result: Value, heap: Heap }

type Follower {
  package: read Package,
  here: Position,
  state: State = State {},
  jumps: Map<Label, State> = Map(),  // the paths that have left for the end of each open block
  stack: List<FunctionId> = [],
  recursive: Set<FunctionId> = Set(),
  tangled: Set<FunctionId> = Set(),   // those whose recursive calls couldn't be delegated
  frame: Int = -1,                    // the number of the call that's being followed
  numbers: Set<(Int, Site)> = Set(),  // A site's number in a frame is its position here.
  has_found_nil: Bool = false,        // The innermost loop has tested something that's surely nil.
  loops: List<OpenLoop> = [],         // the outermost first

  // the variables and fields in which a loop writes over what it got from earlier items
  overwritten: Set<(LoopId, Address)> = Set(),

  // the containers that the innermost loop puts single items in, and which items those are from
  gathered: Set<(Index, ObjectId)> = Set(),
  nil_answers: Map<Copier, Bool> = Map(),  // those of is_nil_only_for_nil

  // the calls that aren't to be delegated, and those of whose results imported code is given a part
  entered: Set<Int> = Set(),
  partly_given: Set<Int> = Set(),
}

// Each retry may enter one more layer of helpers, which can multiply the work.
const max_retries = 3

pub fn outcome_of(package: Package, copier: Copier) -> Outcome {
  var follower = Follower { package, here: package.functions[copier.function].position }
  var outcome = follower.outcome(copier)

  // A delegated call's result can only be spoiled as a whole, which would hide its other faults.
  for _ in 0..max_retries {
    if follower.entered.has_all(follower.partly_given) { break }
    entered = follower.entered.union(follower.partly_given)
    follower = Follower { package, here: follower.here, numbers: follower.numbers, entered }
    outcome = follower.outcome(copier)
  }

  outcome
}

fn Follower.outcome(edit self, copier: Copier) -> Outcome {
  package = @package
  function = package.functions[copier.function]
  arguments = List.filled_by(function.parameters.size, at => {
    type_id = function.parameters[at].type_id
    if at == copier.parameter { return Value.of(:original([])) }
    if package.types[type_id].shape is :scalar { return Value.of(:argument(at)) }
    reason = "what's passed to {function.name}"
    from_caller(package, type_id, Doubt { position: function.position, reason })
  })

  result = @enter(copier.function, arguments)

  // A function that always panics makes no copy to find fault with, but that isn't a pass.
  if not @state.is_reached {
    doubt = Doubt { position: function.position, reason: "a function that never returns" }
    return Outcome { result: Value.of(:unknown(doubt)), heap: Heap {} }
  }

  @state.heap.sweep(0, result, function.position)
  Outcome { result, heap: @state.heap }
}

// What a method's caller passes may be, or lead to, a part of the original.
fn from_caller(package: Package, type_id: TypeId, doubt: Doubt) -> Value {
  var value = Value.of(:foreign(doubt))
  match package.types[type_id].shape {
    :record(fields) => for field in fields {
      value.parts[:field(field.name)] = from_caller(package, field.type_id, doubt)
    }
    :array(item, _) => value.parts[:items] = from_caller(package, item, doubt)
    else => {}
  }

  value
}

// A function's sites make different objects for each chain of calls that reaches it.
fn Follower.object_id(edit self, site: Site) -> ObjectId {
  @numbers.add((@frame, site))
  ObjectId { site: @numbers.position((@frame, site)) else panic("it was just added") }
}

// Returns a pointer to a variable.
fn Follower.variable(edit self, site: Site) -> Value {
  Value.of(:address(Address { object: @object_id(site) }))
}

fn Follower.declare(edit self, site: Site, take content: Value) -> Value {
  Value.of(:address(@allocate(site, Object { content })))
}

fn Follower.allocate(edit self, site: Site, take object: Object) -> Address {
  id = @object_id(site)
  @state.heap.objects[id] = object
  Address { object: id }
}

fn Follower.make_list(edit self, site: Site, take items: Value, extent: Extent) -> Value {
  Value.of(:list(@allocate(site, heap.new_list(items, extent)), extent))
}

fn Follower.run_all(edit self, statements: [Statement]) {
  for statement in statements { @run(statement) }
}

fn Follower.run(edit self, statement: Statement) {
  if not @state.is_reached { return }
  @here = statement.position
  match statement.action {
    :declare(site, initial) => _ = @declare(site, @value(initial))
    :assign(places, exprs) => {
      targets = places.map(place => @locate_to_write(place))
      var values = @values(exprs)
      for at, target in targets {
        values[at].limit_origins()
        match target {
          :pointer(pointer) => @assign(pointer, values[at])
          :entry(map, key) => @put_entry(map, key, values[at])
        }
      }
    }
    :evaluate(operand) => _ = @value(operand)
    :block(label, body) => {
      @run_all(body)
      if @jumps.swap_remove(label) is some(jumped) { @state.join(jumped) }
    }
    :leave(label) => @leave(label)
    :branch(condition, then, otherwise) => @branch(condition, then, otherwise)
    :stop => @state.is_reached = false
    :repeat(each) => @run_loop(each)
  }
}

// Returns a pointer to a place.
fn Follower.locate(edit self, place: Place) -> Value {
  match place {
    :local(site) => @variable(site)
    :temporary(site, initial) => @declare(site, @value(initial))
    :global(doubt) => Value.of(:foreign(doubt))
    :target(pointer) => @opened(pointer)
    :member(owner, name) => field_pointer(@locate(owner), name)
    :slice_item(list, index) => {
      (container, at) = (@opened(list), @value(index))
      looked_up(@state.heap.item_pointer(container, extent => heap.index_in(extent, at)), at)
    }
    :map_item(map, key, site) => {
      (container, at) = (@opened(map), @value(key))
      pointer = looked_up(@state.heap.map_item_pointer(container, at), at)
      nil = container.sources.keys().first_where(source => source is :zero(_)) else return pointer
      pointer.either(@declare(site, Value.of(nil)))
    }
  }
}

type Target = pointer(Value) | entry(map: Value, key: Value)

fn Follower.locate_to_write(edit self, place: Place) -> Target {
  :map_item(map, key, _) = place else return :pointer(@locate(place))
  container = @opened(map)
  :entry(container, @value(key))
}

fn Follower.assign(edit self, pointer: Value, value: Value) {
  @note_overwriting(pointer, value)
  @state.heap.pass_on_excuses(pointer, value)
  @state.heap.store(pointer, value, @here)
  @state.heap.renew_loans(pointer)
  @state.forget_facts(pointer)
}

fn Follower.storing(self) -> Storing {
  Storing { package: @package, heap: @state.heap, facts: @state.facts, loops: @loops }
}

fn Follower.put_entry(edit self, map: Value, key: Value, item: Value) {
  entry = @storing().entry(map, key, item)
  if entry.is_extra {
    @state.heap.add_entry(map, entry.key, entry.item, @here)
    return
  }

  @state.heap.store(heap.entry_pointer(map, :key(:unsure)), entry.key, @here)
  @assign(@state.heap.map_item_pointer(map, key), entry.item)
  @note_gathering(map, key)
  @note_gathering(map, item)
}

// The value of a computation. With no operands it's a counter, a test or a string's next character,
// and so may be new for each item.
fn Follower.compute(self, operands: [Value]) -> Value {
  var result = Value.of(:computed)
  result.note_inputs(
    if operands.is_empty() {
      items_at(@loops).map(route => [Step.somewhere] + route)
    } else {
      operands.flat_map(operand => operand.inputs())
    }
  )

  result
}

fn Follower.values(edit self, exprs: [Expr]) -> List<Value> { exprs.map(expr => @value(expr)) }

fn Follower.value(edit self, expr: Expr) -> Value {
  if expr is :list(site, _, _) | :map(site, _) | :append(site, _, _) | :characters(site, _)
      and @loops.last()?.id is some(loop_id) {
    id = @object_id(site)
    @state.heap.make_way(id, loop_id)
  }

  match expr {
    :zero | :number(0) => Value.zero()
    :number(number) => Value.of(:number(number))
    :truth => Value.of(:truth(@state.found_true, facts.about_types(@state.facts, [])))
    :constant => Value.of(:constant)
    :computed(operands) => {
      given = @values(operands)
      @compute(given)
    }
    :converted(operand) => heap.converted(@value(operand))
    :characters(site, text) =>
      @make_list(site, heap.characters(@value(text), items_at(@loops)), :unsure)
    :text_of(list) => {
      characters = @value(list)
      @state.heap.text_of(characters)
    }
    :test(condition) => @answer(condition)
    :content(place) => {
      pointer = @locate(place)
      @state.heap.load(pointer)
    }
    :address(place) => @locate(place)
    :record(members) => {
      var record = Value.zero()
      for member in members { record.parts[:field(member.name)] = @value(member.value) }
      record
    }
    :array(items) => Value.holding(any_of(@values(items)))
    :list(site, length, items) => {
      extent = heap.as_extent(@value(length))
      given = @values(items)
      list = @make_list(
        site,
        if given.is_empty() { Value.zero() } else { @storing().listed(given) },
        extent,
      )
      @note_appending(list, list)
      list
    }
    :map(site, entries) => {
      map = Value.of(:address(@allocate(site, heap.new_map())))
      for entry in entries {
        (key, item) = (@value(entry.key), @value(entry.item))
        @put_entry(map, key, item)
      }

      map
    }
    :length(container) => {
      measured = @value(container)
      @state.heap.length_of(measured)
    }
    :slice_of_array(array, length) => heap.slice_of_array(@locate(array), length)
    :reslice(list, low, high) => {
      (whole, start, end) = (@opened(list), @value(low), high.map(bound => @value(bound)))
      @state.heap.reslice(whole, start, end)
    }
    :append(site, list, more) => {
      (before, added) = (@opened(list), @opened(more))
      spare = @object_id(site)
      longer = @state.heap.append(before, added, items_at(@loops), spare, @here)
      @state.heap.renew_loans(longer)
      @note_appending(longer, added)
      longer
    }
    :copy_items(to, from) => {
      (target, source) = (@opened(to), @opened(from))
      @state.heap.copy_items(target, source, @here)
      @state.heap.renew_loans(target)
      Value.of(:computed)
    }
    :remove_items(container) => {
      emptied = @opened(container)
      @state.heap.remove_items(emptied, Doubt {
        position: @here,
        reason: "which items are removed",
      })

      Value {}
    }
    :box(site, type_id, held) => @box(site, type_id, @value(held))
    :unbox(operand, type_id, or_zero) => {
      boxed = @tested_for(type_id, operand)
      @state.heap.unbox(boxed, type_id, @package.types[type_id].name, or_zero)
    }
    :function(id) => Value.of(:function(id))
    :call(site, callee, arguments) => {
      (called, given) = (@value(callee), @values(arguments))
      @call(site, called, given)
    }
    :after(effect, value) => {
      _ = @value(effect)
      @value(value)
    }
    :unfollowed(doubt, operands) => @call_unfollowed(doubt, @values(operands))
    :imported(doubt, operands) => @call_imported(doubt, @values(operands))
    :unknown(doubt, operands) => @use_opaque(doubt, @values(operands))
    :hidden(doubt, operand) => @hide(doubt, @value(operand))
  }
}

// What's wrong with each kind of source, if anything is. Only a few faults apply to any one kind.
// Where a source has several, its function gives the one that says most about what to mend.
part of judge

// What a spot is judged on.
type Evidence {
  package: read Package,
  heap: read Heap,
  spot: read Spot,
  value: read Value,
  sources: [Source],      // those of the value's that are being judged
  if_assigned: Verdict?,  // the verdict on the original's own value there
}
  claim if @spot.is_frozen or is_scalar(@package, @spot) { @if_assigned == :fresh }

const left_empty = "the copy leaves it empty"
const may_be_empty = "the copy may leave it empty"

fn only_some() -> Finding { found(:unknown, "can't tell that all the items are copied") }
fn has_constant() -> Finding { found(:omitted, "the copy has a constant instead") }

fn doubted(doubt: Doubt) -> Finding {
  found(:unknown, "can't follow {doubt.reason} at {doubt.position.file}:{doubt.position.line}")
}

fn Evidence.shape(self) -> read Shape { @package.types[@spot.type_id].shape }
fn Evidence.type_name(self) -> Str { @package.types[@spot.type_id].name }

spec fn Evidence.is_opaque(self) -> Bool {
  @package.types.get(@spot.type_id)?.shape is some(:opaque) and @if_assigned == :unknown
}

// A mark excuses what the copy lacks, and nothing that it has.
fn Evidence.needs_all(self) -> Bool { not @spot.is_marked }

fn Evidence.fault_in(self, source: Source) -> Finding? {
  claim if result is some(fault) { fault.verdict != :fresh }
  claim if may_be_partial(source) and not @spot.is_marked and misplaced(@spot, @sources) is none {
    result is not none
  }

  claim if source is :zero(known) | :absent(known) and result is none and not @spot.is_marked {
    any fact in known { may_excuse(@heap, @spot, @value, fact) }
  }

  claim if result is none and not @spot.is_marked { may_fill(@package, @spot, source) }

  claim if result is some(fault) and @spot.is_marked {
    fault.verdict != :omitted and not is_reset(@package, @spot, source)
  }

  claim if leak_of(@heap, source) is some(leak) and @if_assigned != :fresh {
    result is some(fault)
      and (fault.verdict == :shared or fault.verdict == :unknown and not leak.is_to_original)
  }

  claim if is_unfollowed(@heap, @spot, @if_assigned, source) {
    result?.verdict is some(:shared | :unknown)
  }

  claim if result is none and @is_opaque() { may_fill_opaque(@package, @spot, source) }

  if @spot.is_marked and @spot.is_filler(@shape(), source) { return none }
  match source {
    :zero(known) => @fault_in_zero(known)
    :absent(known) => @fault_in_absence(known)
    :original(route) => @shared_as_it_is() else @may_hold_anything() else @if_partial(route)
    :converted(route) => @if_partial(route) else @if_opaque()
    :window(route, extent) => @shared_as_it_is() else @fault_in_window(route, extent)
    :into_original(_) if @spot.is_frozen => none
    :into_original(_) => found(:shared, "it points into the original")
    :address(address) | :list(address, _) | :boxed(_, address) => @fault_in_object(source, address)
    :delegated(call, route) => @fault_in_call(call, route)
    :unknown(doubt) => doubted(doubt)
    :foreign(doubt) => @fault_in_foreign(doubt)
    :computed | :answer(_, _) | :count(_) => @fault_in_computed()
    :argument(_) => @fault_in_argument(source)
    :number(_) | :constant | :truth(_, _) | :function(_) => @fault_in_constant(source)
    :position(_, _) | :index => @fault_in_index()
    :extra(_) => none
  }
}

// The first fault that some of the value's notes show.
fn Evidence.fault_in_notes(self, noted: [Note]) -> Finding? {
  claim if result is some(fault) {
    fault.verdict == :unknown and any note in noted { note is :input(_) or not @spot.is_marked }
  }

  claim if result is none and @is_opaque() {
    every note in noted { note is not :input(_) }
  }

  for note in noted {
    if note is :input(_) and @if_opaque() is some(fault) { return fault }
    if @needs_all() and @spot.is_for_only_some(note) and not @is_told_inside() {
      return only_some()
    }
  }

  none
}

// Nothing imported is taken on trust, so no source that's traced can show what such a type holds.
fn Evidence.if_opaque(self) -> Finding? {
  if @shape() is not :opaque or @if_assigned == :fresh { return none }
  found(:unknown, "can't tell what the copy's {@type_name()} holds")
}

// ---- What the copy lacks

fn Evidence.is_excused(self, known: [Fact], place: [Step]) -> Bool {
  @spot.excuses(@heap, @value, known, place)
}

// A copy may drop a container's nil pointers, but not its blank strings, zeros or empty lists.
fn is_droppable(package: Package, item: TypeId) -> Bool {
  package.types[item].shape is :pointer(_) | :interface(_)
}

fn Evidence.fault_in_zero(self, known: [Fact]) -> Finding? {
  if @is_excused(known, @spot.route) { return none }
  if @shape() is :slice(item) | :map(_, item)
      and is_droppable(@package, item)
      and @is_excused(known, @spot.route + [:item(:all)]) {
    return none
  }

  is_always =
    @sources.count(source => not tallies.is_tally(source)) == 1 and not @value.notes.has_inputs()
  found(:omitted, if is_always { left_empty } else { may_be_empty })
}

// The spot is a container's items.
fn Evidence.fault_in_absence(self, known: [Fact]) -> Finding? {
  if @is_excused(known, @spot.route[..@spot.route.size - 1]) { return none }
  if is_droppable(@package, @spot.type_id) and @is_excused(known, @spot.route) { return none }
  @missing_items()
}

// If a loop has added a blank to the container, that's what stands in place of the items.
fn Evidence.missing_items(self) -> Finding {
  claim result.verdict == :omitted

  for source in @sources {
    :boxed(held, _) = source else continue
    if @value.choice_of(held).is_loop_extra { return @blame_blank(held) }
  }

  found(:omitted, "the items aren't all copied")
}

// Finds a blank that an interface has in place of another type.
fn Evidence.wrong_blank(self) -> Finding? {
  claim if result is some(finding) {
    finding.verdict == :omitted
      and not @spot.is_marked
      and any source in @sources { source is :boxed(_, _) }
  }

  claim if result is none and not @spot.is_marked and not routes.is_whole(@spot.route) {
    every source in @sources { not is_untested_blank(@package, @spot, @value, source) }
  }

  if not @needs_all() { return none }
  for source in @sources {
    :boxed(held, _) = source else continue
    choice = @value.blanks.get(held) else continue
    is_right = @allows_blank(choice.boxed, held) and @allows_blank(choice.read_back, held)
    if choice.is_in_doubt or not is_right { return @blame_blank(held) }
  }

  none
}

// `paths` has what's known where the interface gets the blank, if there are any such paths.
fn Evidence.allows_blank(self, paths: List<Fact>?, blank: TypeId) -> Bool {
  known = paths else return true
  @spot.allows_blank(@package, @heap, @value, known, blank)
}

// It's told as any struct that's left empty is.
fn Evidence.blame_blank(self, held: TypeId) -> Finding {
  claim result.verdict == :omitted

  boxes = Value.of_all(@sources.filter(source => source is :boxed(each, _) and each == held))
  reason = if @heap.is_new(boxes) { left_empty } else { may_be_empty }
  Finding { ..found(:omitted, reason), within: routes.text([:holding(@package.types[held].name)]) }
}

// ---- What's from the original

fn Evidence.shared_as_it_is(self) -> Finding? {
  if @if_assigned != :shared { return none }
  found(:shared, "the copy has the original's {@type_name()}")
}

fn Evidence.may_hold_anything(self) -> Finding? {
  if @if_assigned != :unknown { return none }
  found(:unknown, "the copy has the original's {@type_name()}, which may hold anything")
}

fn Evidence.if_partial(self, route: [Step]) -> Finding? {
  if @needs_all() and routes.is_partial(route) { only_some() } else { none }
}

// If it's a slice of the wrong list, that's the slip to report, and not that it may be too short.
fn Evidence.fault_in_window(self, route: [Step], extent: Extent) -> Finding? {
  may_be_short = extent == :part or routes.is_partial(route)
  if @needs_all() and may_be_short and misplaced(@spot, @sources) is none { return only_some() }
  @if_opaque()
}

// ---- What the method or a helper has made

// Sharing comes first. That code which isn't followed has the object comes last, as it says least.
fn Evidence.fault_in_object(self, source: Source, address: Address) -> Finding? {
  leak = if @if_assigned == :fresh { none } else { @heap.objects[address.object].leak }
  if leak is some(Leak { doubt, is_to_original: true }) {
    at = doubt.position
    return found(:shared, "the original is given it at {at.file}:{at.line}")
  }

  match source {
    :list(_, :part) if @needs_all() => only_some()
    :boxed(held, _) if @shape() is :interface(holds) and not holds.boxed.has(held) => found(
      :unknown,
      "it's asserted to be a {@type_name()}, which a {@package.types[held].name} isn't",
    )
    :address(_) | :list(_, _) if @heap.is_inside_delegated(address) =>
      found(:unknown, "it points into another function's result")
    :list(_, _) if @needs_all() and leak is none and @lacks_length(address) => @missing_items()
    else => @if_opaque() else leak.map(known => doubted(known.doubt))
  }
}

// A list of empty structs needn't be filled, but then it has to be made with the original's length.
// That's no longer known of one that a loop made.
fn Evidence.lacks_length(self, list: Address) -> Bool {
  :slice(item) = @shape() else return false
  array = @heap.objects[list.object]
  may_be_right = match array.extent {
    some(:of_original(route)) => @spot.matching != :exactly or @spot.is_at(@spot.given + route)
    some(:unsure) => list.object.is_many()
    else => false
  }

  not may_be_right
    and sharing.may_be_left_out(@package, item)
    and array.content.part(:items).only_source() is some(:zero(_))
}

// What the call itself made is judged by a visit to its copier.
fn Evidence.fault_in_call(self, call: Delegation, route: [Step]) -> Finding? {
  if @heap.spoiled.get(call.site) is some(doubt) { return doubted(doubt) }
  if route.has(:somewhere) { return found(:unknown, "can't tell which part it is") }
  @if_partial(call.origin)
}

// ---- What's computed or constant

// A value that may be shared is fresh even from code that isn't followed, as if it were computed.
fn Evidence.fault_in_foreign(self, doubt: Doubt) -> Finding? {
  if @if_assigned != :fresh { return doubted(doubt) }
  if doubt.is_imported_name and @shape() is :scalar and not @spot.is_item() {
    return has_constant()
  }

  @fault_in_computed()
}

fn Evidence.fault_in_computed(self) -> Finding? {
  is_in_some_items = @needs_all() and @spot.is_partial and @spot.matching != :by_name
  @if_opaque() else if is_in_some_items { only_some() } else { none }
}

// Whether an item has parts that will be told if there are only some of them.
fn Evidence.is_told_inside(self) -> Bool {
  @spot.matching != :by_name
    and @shape() is not :scalar
    and not @value.sources.any(source => source.is_computed())
    and not sharing.may_be_left_out(@package, @package.without_pointer(@spot.type_id))
    and @heap.sources_within(@value).any(source => {
      source.is_computed() or source.origin() is some(route) and routes.is_partial(route)
    })
}

// What a copier is passed counts as computed, unless a caller may pass something else.
fn Evidence.fault_in_argument(self, argument: Source) -> Finding? {
  if @spot.doubts_about(argument) is [doubt, ..] { return doubted(doubt) }
  if not @spot.is_stand_in(argument) { return @fault_in_computed() }
  if not @spot.is_item() { return has_constant() }
  @fault_in_computed() else @missing_unless_added()
}

// A constant in a field is itself the fault. As an item, it shows that the container lacks its own.
fn Evidence.fault_in_constant(self, constant: Source) -> Finding? {
  if constant is :truth(bools, _)
      and bools.any(route => @spot.is_own_place(route) and routes.is_partial(route)) {
    return only_some()
  }

  if not @spot.is_stand_in(constant) { return @if_opaque() }
  if not @spot.is_item() { return has_constant() }
  @if_opaque()
    else if constant is :function(_) { @missing_unless_added() } else { @missing_items() }
}

// An argument or a function is traced without knowing that it's a constant, so it's never made an
// extra. It's taken for one if the container has items of the original's too.
fn Evidence.missing_unless_added(self) -> Finding? {
  if @sources.any(source => source.origin() is not none) { none } else { @missing_items() }
}

// An item's field may be numbered from a loop's index, but the item may not be that.
fn Evidence.fault_in_index(self) -> Finding? {
  @if_opaque() else if @spot.is_item() { @missing_items() } else { none }
}

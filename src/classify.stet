// Walks a copy method's result beside its type, and gives every field a verdict.
part entries, findings, neighbors, visits

import ./follow { Outcome }
import ./go_source { Doubt, FunctionId, Package, TypeId }
import ./heap { Heap, entry_pointer, object_of }
import ./judge { Holder, Matching, Spot }
import ./notes { Note }
import ./report { Finding }
import ./routes { Route, Step }
import ./sharing
import ./values { Address, Copier, Delegation, Source, Value }

pub type Classifier {
  package: read Package,
  keeps_fresh: Bool,
  groups: List<u32>,
  outcomes: Map<Copier, Outcome> = Map(),
  // those that are finished
  walks: Map<(Context, Spot, List<Source>, List<(Note, Size)>), List<Finding>> = Map(),
}

pub fn Classifier.new(package: Package, keeps_fresh: Bool) -> Classifier {
  Classifier { package, keeps_fresh, groups: sharing.recursive_groups(package) }
}

// A field may have several findings, about its different parts.
pub fn Classifier.classify(edit self, method: FunctionId, owner: Str) -> List<Finding> {
  claim Classifier.first_visit.calls.size == 1
  claim after Classifier.first_visit returned first { is_finished(first) }
  claim every Classifier.own_finding returned judged { is_told(judged, result) }

  start = @first_visit(method, owner)
  var findings =
    @walk_group(start).filter(finding => finding.verdict != :fresh or not finding.field.is_empty())
  @name_neighbors(start, edit findings)
  findings
}

fn Classifier.first_visit(edit self, method: FunctionId, owner: Str) -> Visit {
  claim result.spot.matching == :exactly and not result.spot.is_frozen and not result.is_shallow
  claim not result.spot.is_marked

  context = Context { copier: Copier { function: method } }
  spot = Spot { type_id: @package.functions[method].results[0].type_id, root: owner }
  var value = @result_at(context.copier, []).0

  // The walk goes by the type that an interface holds, and another needn't have the owner's fields.
  function = @package.functions[method]
  own = @package.without_pointer(function.parameters[0].type_id)
  for source in value.sources.keys() {
    if source is :boxed(held, _) and @package.without_pointer(held) != own {
      reason = "a {owner} that's copied as a {@package.types[held].name}"
      value.sources.add(:unknown(Doubt { position: function.position, reason }))
    }
  }

  Visit { spot, value, context }
}

// What a copier's result has at a route, and what that's inside.
fn Classifier.result_at(edit self, copier: Copier, route: [Step]) -> (Value, List<Frozen<Holder>>) {
  claim every known, outcome in old @outcomes { identical(@outcomes.get(known), outcome) }

  package = @package
  outcome = @outcomes.get_or_insert_by(copier, () => follow.outcome_of(package, copier))
  var value = copy outcome.result, holders = List<Frozen<Holder>>()
  var types: List<TypeId> = [package.functions[copier.function].results[0].type_id]
  for step in route {
    holders.append(types.map(type_id => judge.holder(type_id, value)))
    is_slice = types.any(type_id => package.types[type_id].shape is :slice(_))
    types = types.flat_map(type_id => types_after(package, type_id, step))
    value = match step {
      :target => outcome.heap.load(value)
      :holding(name) => held_as(package, outcome.heap, value, name)
      :item(_) if is_slice => outcome.heap.items_of(value)
      else => value.at([step])
    }
  }

  (value, holders)
}

// The types that the method's own values may have, one step inside a value of this one.
fn types_after(package: Package, outer: TypeId, step: Step) -> List<TypeId> {
  match package.types[outer].shape {
    :record(fields) =>
      fields.filter(field => step == :field(field.name)).map(field => field.type_id)
    :pointer(inner) | :slice(inner) | :array(inner, _) => [inner]
    :map(key, item) => [if step is :key(_) { key } else { item }]
    :interface(holds) => holds.boxed.filter(held => step == :holding(package.types[held].name))
    :scalar | :channel | :function | :parameter | :opaque => []
  }
}

// Two functions may each declare a type with this name, so it's what either would give.
fn held_as(package: Package, heap: Heap, interface: Value, name: Str) -> Value {
  var value = Value {}
  for type_id, each in package.types {
    if each.name == name { value = value.either(heap.unbox(interface, type_id, name)) }
  }

  value
}

// A copier that many fields use is walked only once.
fn Classifier.walk(edit self, visit: Visit) -> List<Finding> {
  claim every Classifier.own_finding returned judged { is_told(judged, result) }
  claim Classifier.next_visits.calls.size == Classifier.own_finding.calls.size
  claim not any Classifier.next_visits returned further {
    any next in further.0 + further.1 { not is_finished(next) }
  }

  if not visit.value.parts.is_empty() or not visit.value.blanks.is_empty() {
    return @walk_group(visit)
  }

  // Its holders only matter to an object, which may be a link to one of them.
  var spot = copy visit.spot
  if visit.value.sources.all(source => object_of(source) is none) { spot.holders.clear() }
  key = (visit.context, spot, visit.value.sources.keys(), visit.value.notes.with_turns())
  if not @walks.has(key) { @walks[key] = @walk_group(visit) }
  @walks[key]
}

spec fn is_same_visit(one: Visit, other: Visit) -> Bool {
  one.spot.type_id == other.spot.type_id
    and one.spot.route == other.spot.route
    and one.spot.is_frozen == other.spot.is_frozen
    and one.spot.is_marked == other.spot.is_marked
    and one.is_shallow == other.is_shallow
    and identical(one.value, other.value)
}

// A visit has been judged, or handed to the walk of another group.
spec fn is_finished(visit: Visit) -> Bool {
  (any Classifier.own_finding(_, judged, _) returned _ { is_same_visit(judged, visit) })
    or any Classifier.walk(_, handed) returned _ { is_same_visit(handed, visit) }
}

// Walks a value for as long as its types stay in one recursive group, and starts a new walk for
// each part that leaves the group. The paths within a group have no end, so there it looks into
// each object only at its nearest places, and keeps one finding for each declared field.
fn Classifier.walk_group(edit self, take start: Visit) -> List<Finding> {
  // No fault that's judged on the way is lost, or made to look milder.
  claim every Classifier.own_finding returned judged { is_told(judged, result) }

  // Each visit that's judged leads on to others, and all of those are made.
  claim Classifier.next_visits.calls.size == Classifier.own_finding.calls.size
  claim not any Classifier.next_visits returned further {
    any next in further.0 + further.1 { not is_finished(next) }
  }

  claim is_finished(start)

  group = @groups[start.spot.type_id]
  var queue = Deque<Visit>(), entries = Entries {}, slips = Slips {}, worst = Worst {}
  queue.push_back(Visit { ..start, field: "", within: "", declared: none, is_unlisted: false })
  loop {
    invariant every Classifier.own_finding returned judged { is_told(judged, worst.all()) }
    invariant Classifier.next_visits.calls.size == Classifier.own_finding.calls.size
    invariant is_finished(old start) or any waiting in queue { is_same_visit(waiting, old start) }
    invariant every Classifier.next_visits returned further {
      every next in further.0 + further.1 {
        is_finished(next) or any waiting in queue { is_same_visit(waiting, next) }
      }
    }

    var visit = queue.pop_front() else break
    lists_fresh = @keeps_fresh and not visit.is_unlisted and not slips.hides(visit)
    visit.spot.matching = slips.matching_for(visit)

    var found = List<Finding>()
    if @groups[visit.spot.type_id] != group {
      found = @walk(visit)
    } else {
      found.push(@own_finding(edit visit, edit slips))
      enqueue(edit queue, @next_visits(visit, edit entries))
    }

    worst.keep_all(visit, found, lists_fresh)
  }

  worst.all()
}

// The visits at the same path go first, so that nearer paths are finished before further ones.
fn enqueue(edit queue: Deque<Visit>, take further: (List<Visit>, List<Visit>)) {
  claim identical(queue.items(), further.0 + (old queue).items() + further.1)

  (same_path, inner) = take further
  for at, same in reverse same_path {
    invariant identical(queue.items(), same_path[at..] + (old queue).items())

    queue.push_front(same)
  }

  for next in take inner { queue.push_back(next) }
}

// Returns the further visits at the same path, and those inside it.
fn Classifier.next_visits(
  edit self,
  visit: Visit,
  edit entries: Entries,
) -> (List<Visit>, List<Visit>) {
  claim last Classifier.split returned (same_path, rest)
    and identical(result.0, same_path)
    and (visit.is_shallow or identical(result.1, @inner_visits(visit, rest)))

  (same_path, inner) = @split(visit, edit entries)
  (same_path, if visit.is_shallow { [] } else { @inner_visits(visit, inner) })
}

spec fn Classifier.is_own_object(self, visit: Visit, source: Source) -> Bool {
  @outcomes.get(visit.context.copier) is some(outcome)
    and object_of(source) is some(id)
    and outcome.heap.objects.get(id) is some(object)
    and object.leak is none
    and (object.delegated.sources.is_empty() or object.is_patched)
}

// Returns the further visits at the same path, and what's left of the value to look inside.
fn Classifier.split(edit self, visit: Visit, edit entries: Entries) -> (List<Visit>, Value) {
  claim every next in result.0 { is_same_place(visit, next) }

  // A struct or an array that the method has filled is always looked inside. So is one of its own
  // objects, unless it's a link, or the walk has been there.
  claim if @is_composite(visit) {
    identical(result.1.parts, visit.value.parts) or visit.value.parts.is_empty()
  }

  claim every source in visit.value.sources {
    if (old self).is_own_object(visit, source) {
      result.1.sources.has(source)
        or (old entries).has_met(visit, source)
        or any link in result.0 { link.value.sources.has(source) }
    }
  }

  // Only a link back into the copy is matched more loosely than the visit is.
  claim every next in result.0 {
    if next.spot.matching != visit.spot.matching {
      next.spot.matching == :by_name and (old self).has_only_links(visit, next.value)
    }
  }

  // Without using up an entry, the walk can only go into a struct or an array, or turn to a link,
  // which it does once on the way to any place.
  claim entries.used() >= (old entries).used()
  claim if entries.used() == (old entries).used() {
    (@is_composite(visit) or result.1 == Value {}) and every next in result.0 {
      visit.spot.matching != :by_name and next.spot.matching == :by_name
    }
  }

  var inner = @inner_value(visit)
  links = @take_links(visit, edit inner)
  inner.sources = entries.admitted(visit, inner.sources)
  same_path = links + @take_delegated(visit, edit inner)
  (same_path, inner)
}

// Go copies a struct or an array part by part.
fn Classifier.is_composite(self, visit: Visit) -> Bool {
  @package.types[visit.spot.type_id].shape is :record(_) | :array(_, _)
}

// A struct that's wholly omitted or unknown gets one finding, and not one for each of its fields.
// The copy itself is always taken apart.
fn Classifier.is_judged_whole(self, visit: Visit) -> Bool {
  not @is_composite(visit) or visit.value.parts.is_empty() and not routes.is_whole(visit.spot.route)
}

fn Classifier.judged_sources(self, visit: Visit) -> List<Source> {
  claim every source in result { visit.value.sources.has(source) }
  claim if not @is_composite(visit) { identical(result, visit.value.sources.keys()) }

  is_judged = @is_judged_whole(visit) and not sharing.is_hollow(@package, visit.spot.type_id)
  visit.value.sources.keys().filter(source => match source {
    :absent(_) => true
    :zero(_) => is_judged and not sharing.may_be_left_out(@package, visit.spot.type_id)
    :original(route) if routes.is_partial(route) and visit.spot.is_item() => @is_judged_whole(visit)
    else => is_judged
  })
}

// If the value is misplaced, what's inside it is matched by name. That starts with this visit, so
// that an object is still looked into where it does belong.
fn Classifier.own_finding(self, edit visit: Visit, edit slips: Slips) -> Finding {
  spec given = old visit

  // Every source is judged, unless the value is a struct or an array, whose parts are.
  claim if not @is_composite(given) {
    result.verdict
      == judge.judge(
        @package,
        @outcomes[given.context.copier].heap,
        given.spot,
        given.value,
        given.value.sources.keys(),
      ).verdict
  }

  // A marked field of any type is fresh if it's left out or reset to a constant.
  claim if given.spot.is_marked
      and not given.value.notes.has_inputs()
      and every source in given.value.sources { judge.is_reset(@package, given.spot, source) } {
    result.verdict == :fresh
  }

  // The matching is loosened only by a fault.
  claim identical(visit, Visit {
    ..given,
    spot: Spot { ..given.spot, matching: visit.spot.matching },
  })

  claim if result.verdict == :fresh { visit.spot.matching == given.spot.matching }
  claim every slip in slips.places {
    (old slips).places.has(slip)
      or result.verdict != :fresh and slip.1 == given.field + given.within
  }

  sources = @judged_sources(visit)
  heap = @outcomes[visit.context.copier].heap
  var finding = judge.judge(@package, heap, visit.spot, visit.value, sources)
  if finding.verdict == :fresh { return finding }

  finding.reason += @helper_note(visit)
  if judge.misplaced(visit.spot, sources) is not none {
    slips.places.add((visit.context, visit.path()))
    visit.spot.matching = :by_name
  }

  finding
}

// What a reason ends with, if the value was made by a delegated call.
fn Classifier.helper_note(self, visit: Visit) -> Text {
  if not visit.context.is_delegated { return "" }
  " (in {@package.functions[visit.context.copier.function].name})"
}

// The value without the sources that its own finding has settled.
fn Classifier.inner_value(self, visit: Visit) -> Value {
  claim every source in visit.value.sources {
    result.sources.has(source) or not @is_own_object(visit, source)
  }

  if not @is_judged_whole(visit) { return visit.value }
  heap = @outcomes[visit.context.copier].heap
  is_taken_apart = @is_composite(visit)
    and not visit.spot.is_frozen
    and sharing.verdict_if_assigned(@package, visit.spot.type_id) != :fresh

  Value {
    sources: visit.value.sources.filter(source => match source {
      :original(_) => is_taken_apart
      :delegated(call, route) => not heap.spoiled.has(call.site) and not route.has(:somewhere)
      else => object_of(source) is some(id) and heap.objects[id].leak is none
    }),
  }
}

spec fn Classifier.has_only_links(self, visit: Visit, value: Value) -> Bool {
  @outcomes.get(visit.context.copier) is some(outcome)
    and value.parts.is_empty()
    and every source in value.sources {
      judge.leads_to_holder(@package, outcome.heap, visit.spot, source)
    }
}

// Takes the links back into the copy out of `value`, and returns visits to them, at the same path.
fn Classifier.take_links(self, visit: Visit, edit value: Value) -> List<Visit> {
  claim every source in value.sources { (old value).sources.has(source) }
  claim every source in (old value).sources {
    value.sources.has(source) or result is [link] and link.value.sources.has(source)
  }

  claim every next in result {
    is_same_place(visit, next)
      and visit.spot.matching != :by_name
      and next.spot.matching == :by_name
      and @has_only_links(visit, next.value)
  }

  if visit.spot.matching == :by_name { return [] }
  heap = @outcomes[visit.context.copier].heap
  links = value.sources.filter(source => judge.is_link(@package, heap, visit.spot, source))
  if links.is_empty() { return [] }
  value.sources = value.sources.difference(links)
  spot = Spot { ..visit.spot, matching: :by_name }
  [Visit { ..visit, spot, value: Value { sources: links } }]
}

// Takes what delegated calls made out of `value`, and returns visits to that, at the same path.
fn Classifier.take_delegated(edit self, visit: Visit, edit value: Value) -> List<Visit> {
  claim every next in result {
    is_same_place(visit, next) and next.spot.matching == visit.spot.matching
  }

  claim if every source in (old value).sources { not is_reference(source) } {
    result.is_empty() and identical(value, old value)
  }

  claim every source in (old value).sources {
    value.sources.has(source) or not (old self).is_own_object(visit, source)
  }

  if not @is_judged_whole(visit) { return [] }
  var visits = List<Visit>()
  for source in value.sources.keys() {
    invariant every known, outcome in old @outcomes { identical(@outcomes.get(known), outcome) }

    if source is :delegated(call, route) {
      value.sources.swap_remove(source)
      visits.push(@visit_in_copier(visit, call, route))
    } else if source is :address(address) and address.route.is_empty() {
      object = @outcomes[visit.context.copier].heap.objects[address.object]
      if object.delegated.sources.is_empty() { continue }
      if not object.is_patched { value.sources.swap_remove(source) }
      is_shallow = visit.is_shallow or object.is_patched
      visits.push(Visit { ..visit, value: address.view(object.delegated), is_shallow })
    }
  }

  visits
}

// The visit to what a delegated call's result has at a route.
fn Classifier.visit_in_copier(edit self, visit: Visit, call: Delegation, route: Route) -> Visit {
  claim every known, outcome in old @outcomes { identical(@outcomes.get(known), outcome) }
  claim is_same_place(visit, result) and result.spot.matching == visit.spot.matching

  // It never leads on to a deeper part of a result that's been entered at this path.
  claim result.calls == visit.calls + [(call.copier, route)]
  claim every source in result.value.sources {
    if source is :delegated(next, part) and not part.has(:somewhere) {
      every entered in result.calls { entered.0 != next.copier or part.size <= entered.1.size }
    }
  }

  context = Context { copier: call.copier, is_delegated: true }
  (made, holders) = @result_at(call.copier, route)
  spot = Spot { ..visit.spot.in_copier(@package, call, route), holders }
  calls = visit.calls + [(call.copier, route)]
  value = Value {
    ..made,
    sources: Set.of(made.sources.map(source => left_open_if_deeper(source, calls))),
  }

  Visit { ..visit, context, spot, value, calls }
}

// A result that's a part of itself, as with `return n.Next.Clone().Next`, leads to ever deeper
// parts. So a deeper one is left open, which makes it unknown.
fn left_open_if_deeper(source: Source, calls: [(Copier, Route)]) -> Source {
  :delegated(call, route) = source else return source
  is_deeper = calls.any(((copier, earlier)) => copier == call.copier and earlier.size < route.size)
  if is_deeper { :delegated(call, route + [:somewhere]) } else { source }
}

// Finds the field beside it, or neighbor, that an omitted field is filled from. That's the slip to
// mend, and the field's own finding may only be about a nil in front of it, or about another path.
part of classify

// `start` is the visit that the findings came from.
fn Classifier.name_neighbors(edit self, take start: Visit, edit findings: [Finding]) {
  // It changes only the reasons of omitted fields.
  claim findings.size == (old findings).size
  claim every at, before in old findings {
    findings[at]
      == if before.verdict == :omitted {
        Finding { ..before, reason: findings[at].reason }
      } else {
        before
      }
  }

  omitted = findings.filter(each => each.verdict == :omitted).map(each => each.field).sorted()
  reasons = @neighbor_reasons(start, omitted)
  for edit finding in findings {
    if finding.verdict == :omitted and reasons.get(finding.field) is some(reason) {
      finding.reason = reason
    }
  }
}

// Makes every visit to the fields with these paths, which are sorted, and those on the way to them.
fn Classifier.neighbor_reasons(edit self, take start: Visit, fields: [Text]) -> Map<Text, Text> {
  // It goes no further than those fields, however recursive their types are.
  claim before Classifier.next_visits(_, visit, _) {
    any field in fields { field.starts_with(visit.field) }
  }

  var queue = Deque<Visit>(), entries = Map<Text, Entries>(), reasons = Map<Text, Text>()
  queue.push_back(start)
  loop {
    visit = queue.pop_front() else break
    nearest = fields.get(fields.partition_point(field => field < visit.field)) else continue
    if not nearest.starts_with(visit.field) { continue }

    if nearest == visit.field and not reasons.has(nearest) {
      var entered = Entries {}
      field = routes.to_last_field(visit.spot.route)
      if @neighbors(visit, field, edit entered) is some([name, ..]) {
        reasons[nearest] = judge.instead(name) + @helper_note(visit)
      }
    }

    enqueue(edit queue, @next_visits(visit, edit entries.get_or_insert(visit.field, Entries {})))
  }

  reasons
}

// The neighbors of `field` that the visit's value, which is at or inside it, is from on some path.
// It's none if the value has nothing of the original's.
fn Classifier.neighbors(
  edit self,
  visit: Visit,
  field: Route,
  edit entries: Entries,
) -> List<Text>? {
  // The parts of what a link leads to are from their own places.
  is_linked = visit.spot.matching == :by_name
  if not @is_judged_whole(visit) {
    return if is_linked { none } else { @common_neighbors(visit, visit.value, field, edit entries) }
  }

  var found: List<Text>? = none
  for source in visit.value.sources {
    origins = visit.spot.origins_of(source)
    if origins.is_empty() or source is :delegated(call, _) and @copies_nothing(call.copier) {
      continue
    }

    names = origins.filter_map(origin => routes.neighbor(field, visit.spot.route, origin))
    found = either(found, names)
  }

  if is_linked { return found }
  var rest = copy visit
  rest.value.sources.retain(source => visit.spot.origins_of(source).is_empty())
  (same_path, inner) = @split(rest, edit entries)
  for same in same_path { found = either(found, @neighbors(same, field, edit entries)) }
  if visit.is_shallow { return found }
  for source in inner.sources {
    found = either(found, @common_neighbors(visit, Value.of(source), field, edit entries))
  }

  found
}

// A value that's built from parts is a neighbor's only if all that are from the original may be.
fn Classifier.common_neighbors(
  edit self,
  visit: Visit,
  value: Value,
  field: Route,
  edit entries: Entries,
) -> List<Text>? {
  var common: List<Text>? = none
  for next in @inner_visits(visit, value) {
    names = @neighbors(next, field, edit entries) else continue
    common = (common else names).filter(name => names.has(name))
    if common is some([]) { break }
  }

  common
}

// Whether a copier's result surely has nothing of what it's given. A fixed length is as good as a
// constant for that.
fn Classifier.copies_nothing(edit self, copier: Copier) -> Bool {
  (made, _) = @result_at(copier, [])
  heap = @outcomes[copier].heap
  not heap.may_vary(made) and heap.sources_within(made).all(source => match object_of(source) {
    some(id) => heap.objects[id].leak is none
    none => source.is_nothing_or_constant() or source is :count(:fixed(_))
  })
}

fn either(first: List<Text>?, second: List<Text>?) -> List<Text>? {
  names = first else return second
  names + (second else [])
}

// Compares what a question gets today with what it gets after the plan.
import ../dns/lookup { Authority, Lookup, Match, look_up }
import ../dns/name { Name }
import ../dns/offers { offers_in }
import ../dns/record { Kind, Record, Value }
import ../dns/resolving
import ../dns/routes
import ../dns/rules
import ../dns/trace { Query, Trace, trace }
import ../dns/zones { Zones }
import ./changes { answer_to, is_changed, is_redirected, is_true }
import ./ends
import ./choices { Choice, choices_of }

part proofs/answers

// What someone who asks would be told, leaving out the TTLs and the way there. The values and the
// servers are sorted, since their order means nothing.
pub type Answer =
  | values(List<Text>)
  | no_data
  | no_name
  | circle
  | outside(Name)
  | delegated(name: Name, servers: List<Text>)
  | routed(List<Choice>)

pub fn answer_of(zones: Zones, path: Trace) -> Answer {
  claim if is_trace(zones, path) { result == answer_to(zones, path.query) }

  (last, kind) = (path.last_hop(), path.query.kind)
  proof if is_trace(zones, path) { reads_the_last_hop(zones, path) }
  match path.outcome {
    :answered(records) => :values(value_texts(records.map(record => record.value)))
    :circle(_) => :circle
    :routed =>
      :routed(choices_of(zones, offers_in(last.records, kind), kind, path.is_via_provider()))
    else => empty_answer(zones, last, path.is_via_provider())
  }
}

// What's said at a name that has nothing for a lookup. A provider alias's own name exists, even if
// its target doesn't.
pub fn empty_answer(zones: Zones, last: Lookup, is_via_provider: Bool) -> Answer {
  claim if last.is_true(zones.records) {
    result == ends.empty_end(zones, routes.Stop { name: last.name, is_via_provider })
  }

  match last.authority {
    :outside => :outside(last.name)
    :delegated(zone, cut) => :delegated(last.name, servers_of(zones, zone, cut))
    :held(_) => if last.found == :missing and not is_via_provider { :no_name } else { :no_data }
  }
}

pub fn servers_of(zones: Zones, zone: Name, cut: Name) -> List<Text> {
  claim result == server_texts(resolving.servers_at(zones.records, zone, cut))

  proof rules.filters_combine(
    zones.records,
    it => it.zone == zone and it.name == cut,
    it => it.kind == :ns,
    it => it.kind == :ns and it.zone == zone and it.name == cut,
  )
  delegations = zones.records_at(zone, cut).filter(record => record.kind == :ns)
  server_texts(delegations.map(record => record.value))
}

pub fn value_texts(values: [Value]) -> List<Text> { values.map(value => value.text()).sorted() }

pub fn server_texts(values: [Value]) -> List<Text> {
  values.filter_map(value => value.target?.text()).sorted()
}

pub fn Answer.text(self, kind: Kind) -> Text {
  match self {
    :values(values) => values.join(", ")
    :no_data => "No {kind.text()} record"
    :no_name => "No such name"
    :circle => "Alias loop"
    :outside(name) => "Unchecked: {name.text()}"
    :delegated(name, servers) => "Unchecked: {name.text()} at {servers.join(", ")}"
    :routed(choices) => choices.map(it => "{it.title()}: {it.ends_text(kind)}").join("; ")
  }
}

// All that a lookup can end in, whichever choices it's given.
pub fn Answer.ends(self) -> List<Answer> {
  if self is :routed(choices) { choices.flat_map(choice => choice.ends) } else { [self] }
}

pub fn Answer.is_unchecked(self) -> Bool {
  @ends().all(end => end is :outside(_) | :delegated(_, _))
}

pub fn Answer.has_values(self) -> Bool {
  :routed(choices) = self else return self is :values(_)
  choices.any(choice => choice.ends.any(end => end is :values(_)))
}

// Whether a change to it matters, even though it may have no values.
pub fn Answer.is_watched(self) -> Bool { self is :routed(_) | :outside(_) | :delegated(_, _) }

pub fn Answer.is_failure(self) -> Bool { @ends().all(end => end is :no_data | :no_name | :circle) }

// The most worrying come first.
pub table Verdict | label: Str               | tone: Literal | is_change: Bool {
  broken          | "Stops answering"        | "danger"      | true
  changed         | "Answer changes"         | "warning"     | true
  unchecked       | "Becomes unchecked"      | "warning"     | true
  appears         | "Starts answering"       | "success"     | true
  rerouted        | "Same answer, new route" | "quiet"       | false
  same            | "Unchanged"              | "quiet"       | false
}

pub fn verdict(before: Answer, after: Answer, is_same_route: Bool) -> Verdict {
  claim result.is_change == (before != after)
  claim (result == :broken) == (after.is_failure() and not before.is_failure())

  if before == after {
    return if is_same_route { :same } else { :rerouted }
  }

  if after.is_failure() {
    return if before.is_failure() { :changed } else { :broken }
  }

  if after.is_unchecked() {
    return if before.is_unchecked() { :changed } else { :unchecked }
  }

  if before.is_failure() { :appears } else { :changed }
}

pub data Comparison { query: Query, before: Answer, after: Answer, verdict: Verdict }

pub fn compare(before: Zones, after: Zones, query: Query) -> Comparison {
  claim result.query == query and result.verdict.is_change == (result.before != result.after)
  claim result.before == answer_to(before, query) and result.after == answer_to(after, query)

  compare_paths(before, trace(before, query), after, trace(after, query))
}

fn compare_paths(before: Zones, old_path: Trace, after: Zones, new_path: Trace) -> Comparison {
  proved require is_trace(before, old_path)
    and is_trace(after, new_path)
    and new_path.query == old_path.query
  claim result.query == old_path.query
    and result.verdict.is_change == (result.before != result.after)
  claim result.before == answer_to(before, result.query)
    and result.after == answer_to(after, result.query)

  (was, now) = (answer_of(before, old_path), answer_of(after, new_path))
  is_same_route = route(old_path) == route(new_path)
  Comparison {
    query: old_path.query,
    before: was,
    after: now,
    verdict: verdict(was, now, is_same_route),
  }
}

fn route(path: Trace) -> List<(Name, Authority, Match)> {
  path.hops.map(hop => (hop.name, hop.authority, hop.found))
}

// The kind that's most worth asking a name for: an address, unless it only leads to something else.
pub fn usual_kind(zones: Zones, name: Name) -> Kind {
  path = trace(zones, Query { name, kind: :a })
  if path.outcome != :no_data or path.is_via_provider() { return :a }
  kinds = path.last_hop().records.map(record => record.kind.asked_as()).filter(kind => kind != :ds)
  kinds.min_by(kind => Int(kind)) else :a
}

// Asks each name that exists in either version for everything that it used to answer with, and
// returns the answers that are different now. That catches what nobody thought to save. The names
// that exist in neither are asked too, by their stand-ins.
pub fn all_changes(before: Zones, after: Zones) -> List<Comparison> {
  claim every row in result { is_true(before, after, row) }
  claim changes.are_complete(before, after, result)
  claim changes.names_redirected(before, after, result)

  names = before.names().union(after.names())
  own = changes_at(before, after, names.keys())
  prove every query: Query {
    if names.has(query.name) and is_redirected(before, after, query) {
      any row in own { row.query.name == query.name }
    }
  }

  stars = stand_ins(before, names)
  beneath = changes_at(before, after, stars)
  rows = without_repeats(own, beneath)
  sorted = rows.sorted_by(it => (Int(it.verdict), it.query.name.labels[..]))

  // A name that exists is asked itself. Any other has a stand-in that's asked, and that row is only
  // left out for one with the same change.
  spec all = own + beneath
  prove every query: Query {
    if rules.is_name(before.records, query.name) and is_redirected(before, after, query) {
      any row in sorted { row.query.name == query.name }
    }
  } by {
    prove names.has(query.name)
  }

  prove every query: Query {
    if is_changed(before, after, query) { changes.is_covered(before, after, sorted, query) }
  } by {
    if names.has(query.name) {
      prove any row in own { row.query == query }
    } else if changes.is_in_scope(before, after, query.name) {
      a_stand_in_is_asked(before, after, names, stars, all, query)
      the_highest_row_is_kept(before, after, all, sorted, query, query.name.depth())
    }
  }

  sorted
}

fn changes_at(before: Zones, after: Zones, names: [Name]) -> List<Comparison> {
  claim every row in result { is_true(before, after, row) }
  claim every query: Query {
    if names.has(query.name) and is_changed(before, after, query) {
      any row in result { row.query == query }
    }
  }

  claim every query: Query {
    if names.has(query.name) and is_redirected(before, after, query) {
      any row in result { row.query.name == query.name }
    }
  }

  var rows = List<Comparison>()
  for name in names { rows.append(changes_of(before, after, name)) }

  rows
}

fn changes_of(before: Zones, after: Zones, name: Name) -> List<Comparison> {
  claim every row in result { is_true(before, after, row) }
  claim every query: Query {
    if query.name == name and is_changed(before, after, query) {
      any row in result { row.query == query }
    }
  }

  claim every query: Query {
    if query.name == name and is_redirected(before, after, query) {
      any row in result { row.query.name == name }
    }
  }

  address = Query { name, kind: :a }
  (path, new_path) = (trace(before, address), trace(after, address))
  var rows = List<Comparison>(), spare: Comparison? = none
  kinds = kinds_to_compare(path, new_path)
  proof the_kinds_are_enough(before, path, after, new_path, kinds)
  for at, kind in kinds {
    invariant every row in rows { is_true(before, after, row) and row.query.name == name }
    invariant if spare is some(row) { is_true(before, after, row) and row.query.name == name }
    invariant every query: Query {
      if query.name == name and kinds[..at].has(query.kind) and is_changed(before, after, query) {
        any row in rows { row.query == query }
      }
    }

    invariant every query: Query {
      if query.name == name
          and kinds[..at].has(query.kind)
          and is_redirected(before, after, query) {
        rows.size > 0 or spare is not none
      }
    }

    found = if kind == :a {
      compare_paths(before, path, after, new_path)
    } else {
      compare(before, after, Query { name: copy name, kind })
    }

    if not found.verdict.is_change { continue }
    if has_own_row(found, path) {
      rows.push(found)
    } else if spare is none and found.before.is_watched() {
      spare = found
    }
  }

  // The kinds that have no values to lose mostly change together, so one row stands for them all.
  if spare is some(found) and not rows.any(row => row.query.kind == :a) { rows.push(found) }
  rows
}

// `path` is today's trace of the name's address. Route 53 has a separate alias for AAAA.
fn has_own_row(found: Comparison, path: Trace) -> Bool {
  is_address = found.query.kind == :a
    or (found.query.kind == :aaaa
      and path.hops.any(hop => hop.records.any(it => it.kind == :aaaa_alias)))
  found.before.has_values() or (is_address and found.before.is_watched())
}

// If eu is the nearest name above them that exists in either version, then all the names that exist
// in neither are answered as *.eu is, whether or not that exists. So it's asked in their place, if
// a wildcard answers for them today and it isn't among `names` already.
fn stand_ins(before: Zones, names: Set<Name>) -> List<Name> {
  claim are_stand_ins(before, names, result)

  var stars = List<Name>()
  for name in names {
    invariant every top in names { _rest.has(top) or has_stand_in(before, names, stars, top) }

    if name.labels.has("*") { continue }
    star = name.child("*")
    if star.fits() and not names.has(star) and look_up(before, star).found is :wildcard(_) {
      stars.push(star)
    }
  }

  stars
}

fn without_repeats(own: [Comparison], beneath: [Comparison]) -> List<Comparison> {
  claim result.starts_with(own) and every row in result { own.has(row) or beneath.has(row) }
  claim every row in beneath {
    result.has(row) or any other in own + beneath { is_further_up(other, row) }
  }

  listed = Set.of((own + beneath).map(found => (found.query.name, change_of(found))))
  var rows = own.list()
  for found in beneath {
    if not is_listed_further_up(listed, found) { rows.push(found) }
  }

  rows
}

// What happens to a name, whichever name it is.
data Change { kind: Kind, before: Answer, after: Answer }

// An unchecked answer has a name in it. That's left out if it's the one that was asked.
fn change_of(found: Comparison) -> Change {
  after: Answer = match found.after {
    :delegated(asked, servers) if asked == found.query.name => :delegated(name.root, servers)
    :outside(asked) if asked == found.query.name => :outside(name.root)
    else => found.after
  }

  Change { kind: found.query.kind, before: found.before, after }
}

fn is_listed_further_up(listed: Set<(Name, Change)>, found: Comparison) -> Bool {
  claim if result {
    any star: Name {
      is_star_above(star, found.query.name) and listed.has((star, change_of(found)))
    }
  }

  top = found.query.name.parent()
  for depth in 0..top.depth() {
    if listed.has((top.ancestor(depth).child("*"), change_of(found))) { return true }
  }

  false
}

// These are the traces of a name's address, today and with the plan.
fn kinds_to_compare(path: Trace, new_path: Trace) -> List<Kind> {
  if not path.is_plain() {
    own = path.hops[0].records[..]
    return if own.any(it => it.kind == :cname) { compared_kinds() } else { kinds_for(own) }
  }

  match path.outcome {
    :circle(_) | :no_name => []
    :outside | :delegated(_, _) => if new_path.is_plain() { [:a] } else { compared_kinds() }
    :answered(_) | :no_data | :routed => kinds_for(path.last_hop().records)
  }
}

fn compared_kinds() -> List<Kind> {
  claim every kind: Kind { result.has(kind) == is_compared(kind) }

  Kind.all.filter(kind => is_compared(kind))
}

// An alias counts by what it leads to.
pub fn is_compared(kind: Kind) -> Bool {
  claim result == (kind is not :cname | :soa | :ds and not kind.is_provider_alias())

  not kind.is_alias() and kind is not :soa | :ds
}

// The kinds that some record is for.
fn kinds_for(records: [Record]) -> List<Kind> {
  claim every kind: Kind {
    if is_compared(kind) and any record in records { record.kind.is_for(kind) } { result.has(kind) }
  }

  covered = [Kind.a, :aaaa].filter(kind => records.any(record => record.kind.covers(kind)))
  Set.of(covered + records.map(record => record.kind)).keys().filter(kind => is_compared(kind))
}

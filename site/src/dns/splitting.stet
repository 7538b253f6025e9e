// Why a branch keeps its answers when it's split off into a zone of its own. None of this runs.
import ./lookup { Authority }
import ./name { Name }
import ./offers { bears_on, offer_of }
import ./record { Kind, Record }
import ./resolving {
  alias_of, answers_for, authority_of, end_of, is_missing, is_via_provider, offers_of, servers_at,
  values_of,
}
import ./rules { covers, delegates, exists, has_no_duplicates }

pub spec data Split { before: [Record], after: [Record], parent: Name, cut: Name }

// The branch exists, the parent zone answers for it, and it has no zone of its own yet.
pub spec fn is_plain_branch(records: [Record], parent: Name, cut: Name) -> Bool {
  authority_of(records, cut) == :held(parent)
    and exists(records, parent, cut)
    and not exists(records, cut, cut)
}

// The branch's records are in the new zone, and all that's added is for the handoff.
pub spec fn Split.is_clean(self) -> Bool {
  is_plain_branch(@before, @parent, @cut)
    and not @cut.is_wildcard()
    and delegates(@after, @parent, @cut)
    and exists(@after, @cut, @cut)
    and @keeps_records()
    and every at in @before.size..@after.size { @is_for_handoff(@after[at]) }
}

pub spec fn Split.keeps_records(self) -> Bool {
  @after.size >= @before.size and every at, record in @before { @is_kept(record, @after[at]) }
}

pub spec fn Split.is_kept(self, record: Record, later: Record) -> Bool {
  stays = record.name == @cut and record.kind == :ds
  later.name == record.name
    and later.kind == record.kind
    and later.value == record.value
    and later.choice == record.choice
    and later.provider == record.provider
    and later.zone == if stays { record.zone } else { @new_zone(record.zone, record.name) }
}

pub spec fn Split.is_for_handoff(self, record: Record) -> Bool {
  (record.zone == @parent and record.name.is_within(@cut))
    or (record.zone == @cut and record.name == @cut and record.kind is :ns | :soa)
}

pub spec fn Split.new_zone(self, zone: Name, name: Name) -> Name {
  if zone == @parent and name.is_within(@cut) { @cut } else { zone }
}

// Whether `merged` is `records` with some duplicates left out, but none before the first of them.
pub spec fn is_merged(records: [Record], merged: [Record]) -> Bool {
  has_no_duplicates(merged)
    and (every record in merged { records.has(record) })
    and (every record in records {
      any other in merged { other.content() == record.content() }
    })
    and every size in 0..=records.size {
      if has_no_duplicates(records[..size]) { merged.starts_with(records[..size]) }
    }
}

pub proof fn stays_clean_when_merged(split: Split, merged: [Record]) {
  require split.is_clean() and has_no_duplicates(split.before) and is_merged(split.after, merged)
  claim (Split { ..split, after: merged }).is_clean()

  size = split.before.size
  prove has_no_duplicates(split.after[..size])
}

proof fn keeps_names(split: Split, zone: Name, name: Name) {
  require split.is_clean() and zone != split.cut
  claim exists(split.after, split.new_zone(zone, name), name) == exists(split.before, zone, name)
}

pub proof fn keeps_delegations(split: Split, zone: Name, name: Name) {
  require split.is_clean()
    and zone != split.cut
    and not (zone == split.parent and name == split.cut)

  spec home = split.new_zone(zone, name)
  claim delegates(split.after, home, name) == delegates(split.before, zone, name)
  claim servers_at(split.after, home, name) == servers_at(split.before, zone, name)

  keeps_values(
    split.before,
    split.after,
    it => it.kind == :ns and it.zone == zone and it.name == name,
    it => it.kind == :ns and it.zone == home and it.name == name,
  )
}

pub proof fn keeps_authority(split: Split, name: Name) {
  require split.is_clean()
  claim authority_of(split.after, name) == match authority_of(split.before, name) {
    :outside => Authority.outside
    :held(zone) => Authority.held(split.new_zone(zone, name))
    :delegated(zone, cut) => Authority.delegated(split.new_zone(zone, cut), cut)
  }

  decreases name.labels.size

  if name != split.cut { keeps_names(split, name, name) }
  if name.labels.is_empty() { return }
  keeps_authority(split, name.parent())
  if name == split.cut { return }
  if authority_of(split.before, name.parent()) is :held(zone) {
    keeps_delegations(split, zone, name)
  }
}

proof fn keeps_wildcards(split: Split, zone: Name, star: Name, name: Name) {
  require split.is_clean() and zone != split.cut

  spec home = split.new_zone(zone, name)
  claim covers(split.after, home, star, name) == covers(split.before, zone, star, name)
  claim if covers(split.before, zone, star, name) { split.new_zone(zone, star) == home }

  if not (star.is_wildcard() and name.is_beneath(star.parent())) { return }
  prove star.is_within(split.cut) == star.parent().is_within(split.cut)

  // The cut exists, so no wildcard above it reaches into the branch.
  if split.new_zone(zone, star) != home {
    prove name.is_within(split.cut) and split.cut.is_beneath(star.parent())
    return
  }

  prove every between: Name {
    if name.is_within(between) and between.is_beneath(star.parent()) {
      exists(split.after, home, between) == exists(split.before, zone, between)
    }
  }
}

pub proof fn keeps_lookups(split: Split, name: Name, kind: Kind) {
  require split.is_clean() and kind is not :ns | :soa | :ds
  claim is_missing(split.after, name) == is_missing(split.before, name)
  claim values_of(split.after, name, kind) == values_of(split.before, name, kind)
  claim offers_of(split.after, name, kind) == offers_of(split.before, name, kind)

  (before, after) = (split.before, split.after)
  keeps_authority(split, name)
  if authority_of(before, name) is :held(zone) {
    home = split.new_zone(zone, name)
    keeps_names(split, zone, name)
    prove every star: Name {
      covers(after, home, star, name) == covers(before, zone, star, name)
        and if covers(before, zone, star, name) { split.new_zone(zone, star) == home }
    } by {
      keeps_wildcards(split, zone, star, name)
    }
  }

  keeps_values(
    before,
    after,
    it => it.kind == kind and answers_for(before, it, name),
    it => it.kind == kind and answers_for(after, it, name),
  )
  keeps_values(
    before,
    after,
    it => bears_on(it.kind, kind) and answers_for(before, it, name),
    it => bears_on(it.kind, kind) and answers_for(after, it, name),
  )
}

pub proof fn keeps_ends(split: Split, name: Name, kind: Kind, limit: Int) {
  require split.is_clean() and kind is not :ns | :soa | :ds
  claim end_of(split.after, name, kind, limit) == end_of(split.before, name, kind, limit)
  claim is_via_provider(split.after, name, kind, limit)
    == is_via_provider(split.before, name, kind, limit)
  decreases limit

  keeps_lookups(split, name, kind)
  if limit > 0 and alias_of(split.before, name, kind) is some(target) {
    keeps_ends(split, target, kind, limit - 1)
  }
}

// Two tests that pick the same positions from two lists pick the same values, in the same order.
proof fn keeps_values(
  before: [Record],
  after: [Record],
  was_picked: fn(Record) -> Bool,
  is_picked: fn(Record) -> Bool,
) {
  require before.size <= after.size
  require every at, record in before {
    offer_of(after[at]) == offer_of(record) and is_picked(after[at]) == was_picked(record)
  }

  require every at in before.size..after.size { not is_picked(after[at]) }
  claim after.filter(is_picked).map(it => it.value) == before.filter(was_picked).map(it => it.value)
  claim after.filter(is_picked).map(it => offer_of(it))
    == before.filter(was_picked).map(it => offer_of(it))

  if before.size > 0 { keeps_values(before[1..], after[1..], was_picked, is_picked) }
}

// Why a lookup can stop at the first delegation to someone else's zone.
part of lookup

proof fn stays_delegated(records: [Record], cut: Name, name: Name) {
  require name.is_within(cut) and authority_of(records, cut) is :delegated(_, _)
  claim authority_of(records, name) == authority_of(records, cut)
  decreases name.labels.size

  if name.depth() > cut.depth() { stays_delegated(records, cut, name.parent()) }
}

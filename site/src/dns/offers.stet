// What one name's records offer to a lookup of one kind, and which alias it follows.
import ./record { Kind, Record, Value }
import ./resolving

// A record as a lookup sees it, whichever name and zone it's at.
pub data Offer { kind: Kind, value: Value }

pub fn offer_of(record: Record) -> Offer { Offer { kind: record.kind, value: record.value } }

// A lookup ignores every other record.
pub fn bears_on(kind: Kind, asked: Kind) -> Bool {
  claim if kind is :alias | :flattened { result == (asked is :a | :aaaa) }
  claim if kind == :a_alias { result == (asked == :a) }
  claim if kind == :aaaa_alias { result == (asked == :aaaa) }
  claim if not kind.is_provider_alias() { result == (kind == :cname or kind == asked) }

  kind == :cname or kind.is_for(asked)
}

pub fn offers_in(records: [Record], kind: Kind) -> List<Offer> {
  records.filter(record => bears_on(record.kind, kind)).map(record => offer_of(record))
}

// A CNAME comes before a provider alias. A question about the CNAME itself stops there.
pub fn first_alias(offers: [Offer], kind: Kind) -> Offer? {
  claim result == resolving.alias_among(offers, kind)

  if kind == :cname { return none }
  var covering: Offer? = none
  for offer in offers {
    if offer.value.target is none { continue }
    if offer.kind == :cname { return offer }
    if covering is none and offer.kind.covers(kind) { covering = offer }
  }

  covering
}

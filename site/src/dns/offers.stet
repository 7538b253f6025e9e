// What one name's records offer to a lookup of one kind, and which alias it follows.
import ./record { Kind, Label, Record, Value }
import ./resolving

// A record as a lookup sees it, whichever name and zone it's at.
pub data Offer { kind: Kind, value: Value, label: Label? }

pub fn offer_of(record: Record) -> Offer {
  Offer { kind: record.kind, value: record.value, label: record.label() }
}

// A lookup ignores every other record.
pub fn bears_on(kind: Kind, asked: Kind) -> Bool {
  claim if kind is :alias | :flattened { result == (asked is :a | :aaaa) }
  claim if kind == :a_alias { result == (asked == :a) }
  claim if kind == :aaaa_alias { result == (asked == :aaaa) }
  claim if not kind.is_provider_alias() { result == (kind == :cname or kind == asked) }

  kind == :cname or kind.is_for(asked)
}

pub fn offers_in(records: [Record], kind: Kind) -> List<Offer> {
  records.filter(record => bears_on(record.kind, kind)).map(record => offer_of(record))
}

// A CNAME comes before a provider alias. A question about the CNAME itself stops there.
pub fn first_alias(offers: [Offer], kind: Kind) -> Offer? {
  claim result == resolving.alias_among(offers, kind)

  if kind == :cname { return none }
  var covering: Offer? = none
  for offer in offers {
    if offer.value.target is none { continue }
    if offer.kind == :cname { return offer }
    if covering is none and offer.kind.covers(kind) { covering = offer }
  }

  covering
}

pub fn is_routed(offers: [Offer]) -> Bool { offers.any(offer => offer.label is not none) }

// Plain records beside choices are in conflict, and are taken for one more choice.
pub fn labels_in(offers: [Offer]) -> List<Label?> {
  claim every label: Label? {
    result.has(label) == any offer in offers { offer.label == label }
  }

  Set.of(offers.map(offer => offer.label)).keys()
}

pub fn of_choice(offers: [Offer], label: Label?) -> List<Offer> {
  offers.filter(offer => offer.label == label)
}

// Whether it's the alias that its choice is sent on by.
pub fn is_followed(offers: [Offer], kind: Kind, offer: Offer) -> Bool {
  claim result == resolving.follows(offers, kind, offer)

  offer.kind.is_alias() and first_alias(of_choice(offers, offer.label), kind) == offer
}

// Whether it's part of the answer that its choice gives.
pub fn is_given(offers: [Offer], kind: Kind, offer: Offer) -> Bool {
  claim result == resolving.gives(offers, kind, offer)

  offer.kind == kind and first_alias(of_choice(offers, offer.label), kind) is none
}

// What a choice can end in. None of this runs. The claims of `choices_of` are written in these
// words.
import ../dns/offers { Offer }
import ../dns/reaching { can_loop, reaches }
import ../dns/record { Kind, Label }
import ../dns/resolving { alias_among, authority_of, is_missing, offers_of, servers_at }
import ../dns/routes { Stop, stop_after }
import ../dns/zones { Zones }
import ./answers { Answer, server_texts, value_texts }
import ./choices { Choice }

// Each choice is listed with all that it can end in, and nothing else.
pub spec fn are_choices(
  zones: Zones,
  offers: [Offer],
  kind: Kind,
  is_via: Bool,
  all: [Choice],
) -> Bool {
  (every offer in offers {
    any choice in all { choice.label == offer.label }
  })
    and every choice in all {
      (any offer in offers { offer.label == choice.label }) and every end: Answer {
        choice.ends.has(end) == can_end(zones, offers, choice.label, kind, is_via, end)
      }
    }
}

pub spec fn can_end(
  zones: Zones,
  offers: [Offer],
  label: Label?,
  kind: Kind,
  is_via: Bool,
  end: Answer,
) -> Bool {
  opaque

  alias = alias_among(offers.filter(it => it.label == label), kind)
    else return end == given_by(offers, label, kind)
  start = stop_after(alias, is_via) else return false
  (end == :circle and can_loop(zones.records, kind, start)) or any stop: Stop {
    reaches(zones.records, kind, start, stop) and is_end_at(zones, stop, kind, end)
  }
}

pub spec fn is_end_at(zones: Zones, stop: Stop, kind: Kind, end: Answer) -> Bool {
  opaque

  offers = offers_of(zones.records, stop.name, kind)
  if offers.is_empty() { return end == empty_end(zones, stop) }
  any offer in offers {
    alias_among(offers.filter(it => it.label == offer.label), kind) is none
      and end == given_by(offers, offer.label, kind)
  }
}

pub spec fn given_by(offers: [Offer], label: Label?, kind: Kind) -> Answer {
  values = offers.filter(it => it.label == label).filter(it => it.kind == kind).map(it => it.value)
  if values.is_empty() { :no_data } else { :values(value_texts(values)) }
}

pub spec fn empty_end(zones: Zones, stop: Stop) -> Answer {
  match authority_of(zones.records, stop.name) {
    :outside => :outside(stop.name)
    :delegated(zone, cut) =>
      :delegated(stop.name, server_texts(servers_at(zones.records, zone, cut)))
    :held(_) => if is_missing(zones.records, stop.name) and not stop.is_via_provider {
      :no_name
    } else {
      :no_data
    }
  }
}

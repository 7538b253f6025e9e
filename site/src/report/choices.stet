// All that each choice of a routed name can end in.
import ../dns/offers { Offer, first_alias, labels_in, of_choice }
import ../dns/record { Kind, Label }
import ../dns/routes { Stop, Visit, explore }
import ../dns/zones { Zones }
import ./answers { Answer, empty_answer, value_texts }

// Plain records beside the choices have no label. None of the `ends` is routed.
pub data Choice { label: Label?, ends: List<Answer> }

pub fn Choice.title(self) -> Text { @label?.text() else "no choice" }

pub fn Choice.ends_text(self, kind: Kind) -> Text { @ends.map(end => end.text(kind)).join(" or ") }

// The choices and their ends are sorted, since their order means nothing.
pub fn choices_of(
  zones: Zones,
  offers: [Offer],
  kind: Kind,
  is_via_provider: Bool,
) -> List<Choice> {
  labels_in(offers)
    .map(label => Choice { label, ends: ends_of(zones, offers, label, kind, is_via_provider) })
    .sorted_by(choice => choice.title())
}

fn ends_of(
  zones: Zones,
  offers: [Offer],
  label: Label?,
  kind: Kind,
  is_via_provider: Bool,
) -> List<Answer> {
  alias = first_alias(of_choice(offers, label), kind) else return [own_answer(offers, label, kind)]
  start = routes.stop_after(alias, is_via_provider) else panic("an alias has a target")
  found = explore(zones, start, kind)
  var ends = Set.of(found.visits.flat_map(visit => ends_at(zones, visit, kind)))
  if found.has_loop() { ends.put(:circle) }
  ends.keys().sorted_by(end => end.text(kind))
}

// What the name gives, by those of its choices that aren't sent on.
fn ends_at(zones: Zones, visit: Visit, kind: Kind) -> List<Answer> {
  if visit.offers.is_empty() {
    return [empty_answer(zones, visit.lookup, visit.stop.is_via_provider)]
  }

  labels_in(visit.offers)
    .filter(label => first_alias(of_choice(visit.offers, label), kind) is none)
    .map(label => own_answer(visit.offers, label, kind))
}

fn own_answer(offers: [Offer], label: Label?, kind: Kind) -> Answer {
  values = of_choice(offers, label).filter(offer => offer.kind == kind).map(offer => offer.value)
  if values.is_empty() { :no_data } else { :values(value_texts(values)) }
}

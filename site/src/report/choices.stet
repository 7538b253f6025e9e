// All that each choice of a routed name can end in.
import ../dns/offers { Offer, first_alias, labels_in, of_choice }
import ../dns/record { Kind, Label }
import ../dns/resolving
import ../dns/routes { Stop, Visit, explore }
import ../dns/zones { Zones }
import ./answers { Answer, empty_answer, value_texts }
import ./ends { are_choices, can_end, given_by, is_end_at }

// Plain records beside the choices have no label. None of the `ends` is routed.
pub data Choice { label: Label?, ends: List<Answer> }

pub fn Choice.title(self) -> Text { @label?.text() else "no choice" }

pub fn Choice.ends_text(self, kind: Kind) -> Text { @ends.map(end => end.text(kind)).join(" or ") }

// The choices and their ends are sorted, since their order means nothing.
pub fn choices_of(
  zones: Zones,
  offers: [Offer],
  kind: Kind,
  is_via_provider: Bool,
) -> List<Choice> {
  claim terminates
  claim are_choices(zones, offers, kind, is_via_provider, result)

  labels_in(offers)
    .map(label => Choice { label, ends: ends_of(zones, offers, label, kind, is_via_provider) })
    .sorted_by(choice => choice.title())
}

fn ends_of(
  zones: Zones,
  offers: [Offer],
  label: Label?,
  kind: Kind,
  is_via_provider: Bool,
) -> List<Answer> {
  claim every end: Answer {
    result.has(end) == can_end(zones, offers, label, kind, is_via_provider, end)
  }

  alias = first_alias(of_choice(offers, label), kind) else return [own_answer(offers, label, kind)]
  start = routes.stop_after(alias, is_via_provider) else panic("an alias has a target")
  found = explore(zones, start, kind)
  var all = Set<Answer>()
  for at, visit in found.visits {
    invariant every end: Answer {
      all.has(end) == any done in found.visits[..at] { is_end_at(zones, done.stop, kind, end) }
    }

    all.extend(ends_at(zones, visit, kind))
  }

  if found.has_loop() { all.put(:circle) }
  all.keys().sorted_by(end => end.text(kind))
}

// What the name gives, by those of its choices that aren't sent on.
fn ends_at(zones: Zones, visit: Visit, kind: Kind) -> List<Answer> {
  proved require visit.is_true(zones, kind)
  claim every end: Answer { result.has(end) == is_end_at(zones, visit.stop, kind, end) }

  if visit.offers.is_empty() {
    return [empty_answer(zones, visit.lookup, visit.stop.is_via_provider)]
  }

  own = labels_in(visit.offers)
    .filter(label => first_alias(of_choice(visit.offers, label), kind) is none)
  prove every label: Label? {
    own.has(label) == any offer in visit.offers {
      offer.label == label
        and resolving.alias_among(visit.offers.filter(it => it.label == offer.label), kind) is none
    }
  }

  own.map(label => own_answer(visit.offers, label, kind))
}

fn own_answer(offers: [Offer], label: Label?, kind: Kind) -> Answer {
  claim result == given_by(offers, label, kind)

  values = of_choice(offers, label).filter(offer => offer.kind == kind).map(offer => offer.value)
  if values.is_empty() { :no_data } else { :values(value_texts(values)) }
}

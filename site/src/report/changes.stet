// What a question's answer is, and when a list of changes covers it. None of this runs. The claims
// of `all_changes` and `review` are written in these words.
import ../dns/name { Name }
import ../dns/record { Kind, Record, Value }
import ../dns/resolving { authority_of, end_of, is_missing, servers_at, values_of }
import ../dns/stand_in
import ../dns/trace { Query }
import ../dns/zones { Zones }
import ./answers { Answer, server_texts, value_texts }

pub spec fn answer_to(zones: Zones, query: Query) -> Answer {
  opaque

  answer_at(zones, end_of(zones.records, query.name, query.kind, zones.records.size), query.kind)
}

pub spec fn answer_at(zones: Zones, last: Name?, kind: Kind) -> Answer {
  end = last else return :circle
  values = values_of(zones.records, end, kind)
  match authority_of(zones.records, end) {
    :outside => :outside(end)
    :delegated(zone, cut) => :delegated(end, server_texts(servers_at(zones.records, zone, cut)))
    :held(_) if is_missing(zones.records, end) => :no_name
    :held(_) => if values.is_empty() { :no_data } else { :values(value_texts(values)) }
  }
}

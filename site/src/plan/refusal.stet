// Why a change can't be made.
import ../dns/name { Name }

pub type Refusal =
  | nothing_there(Name)
  | outside(Name)
  | top_of_domain(Name)
  | same_place
  | into_itself
  | taken(Name)
  | too_long
  | wildcard_delegation
  | no_servers
  | not_delegated(Name)
  | no_zone(Name)
  | record_gone
  | duplicate
  | start_of_authority

pub fn Refusal.message(self) -> Text {
  match self {
    :nothing_there(name) => "There are no records at or beneath {name.text()}."
    :outside(name) => "{name.text()} isn't beneath any of your domains."
    :top_of_domain(name) => "{name.text()} is the top of a domain, which only a registrar changes."
    :same_place => "That's where it is now."
    :into_itself => "A branch can't be moved inside itself."
    :taken(name) => "{name.text()} already exists."
    :too_long => "That would make a name longer than 253 characters."
    :wildcard_delegation => "A wildcard can't be delegated."
    :no_servers => "Give at least one name server."
    :not_delegated(name) => "{name.text()} isn't delegated."
    :no_zone(name) => "There's no zone for {name.text()} any more."
    :record_gone => "That record isn't there any more."
    :duplicate => "That record is already there."
    :start_of_authority =>
      "A zone has one SOA record, at its top. Only its value and TTL can change."
  }
}

// Reads pasted records, from zone files, from Route 53's JSON or from the rows of a dashboard.
import ../dns/name { Name }
import ./dashboard
import ./reading { Found, Reading }
import ./route53
import ./sources
import ./styles
import ./values { Style }
import ./zone_file

// `domain` is needed unless the text names its own, by $ORIGIN or by an SOA record. Unless a style
// is `chosen`, the pasted text and each file get their own.
pub fn read_zones(text: Str, domain: Name?, chosen: Style?) -> Reading {
  var found = Found {}
  for source in sources.split(text) {
    if route53.is_export(source) {
      route53.read_export(source, domain, edit found)
      continue
    }

    style = chosen else styles.guess(source, edit found.reading)
    match style {
      :zone_file => zone_file.read_file(source, domain, style, edit found)
      :dashboard => zone_file.read_file(dashboard.tidy(source), domain, style, edit found)
    }
  }

  found.reading
}

// Why a name reads back from the term that it's written in.
part of spf

// It's the first slash that has no dot after it, or else the end.
spec fn is_length_at(text: [u8], at: Int) -> Bool {
  0 <= at <= text.size
    and (at == text.size or text[at] == '/')
    and (every i in at..text.size { text[i] != '.' })
    and every i in 0..at {
      text[i] != '/' or any j in i..at { text[j] == '.' }
    }
}

proof fn joined_labels_split(labels: [Text]) {
  require labels.size > 0 and every label in labels { is_plain_label(label) }
  claim labels.join(".").bytes.parts('.') == labels
  claim every byte in labels.join(".").bytes { byte is not '%' | 'A'..='Z' }
}

proof fn spelling_reads_back(name: Name) {
  require is_plain(name)
  claim spelling(name).parts('.') == name.labels.reversed()
  claim spelling(name).map(it => it.lower_ascii()) == spelling(name) and not spelling(name).has('%')
  claim spelling(name) == name.labels[0]
    or spelling(name).ends_with(".".bytes + name.labels[0].bytes)

  joined_labels_split(name.labels.reversed())
}

proof fn the_length_is_found(name: Name, end: [u8], rest: [u8], at: Int) {
  require is_plain(name) and rest == spelling(name) + end and is_length_at(rest, at)
  require is_length(end) or (end.starts_with(".") and is_length(end[1..]))
  claim at == spelling(name).size + (if is_length(end) { 0 } else { 1 })
  claim spelling(name).size > 0 and spelling(name)[spelling(name).size - 1] != '.'
}

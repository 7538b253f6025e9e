// Which dialog is open.
import ../dns/name { Name }
import ../dns/record { Record }

pub type Form =
  | paste
  | move(from: Name, to: Name)
  | delegate(Name)
  | add_record(Name)
  | change_record(Record)

pub var form: Form? = none

pub fn open(wanted: Form) { @form = wanted }

pub fn close() { @form = none }

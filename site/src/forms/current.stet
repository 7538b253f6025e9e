// Which dialog is open.
import ../dns/name { Name }

pub type Form = move(from: Name, to: Name) | delegate(Name)

pub var form: Form? = none

pub fn open(wanted: Form) { @form = wanted }

pub fn close() { @form = none }

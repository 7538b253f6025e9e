// Draws whichever dialog is open.
import ./current
import ./delegate_form { DelegateForm }
import ./move_form { MoveForm }
import ./paste_form { PasteForm }
import ./record_form { RecordForm }

pub view Dialogs() {
  form = current.form else return

  match form {
    :paste => <PasteForm/>
    :move(from, to) => <MoveForm from={from} to={to}/>
    :delegate(cut) => <DelegateForm cut={cut}/>
    :add_record(name) => <RecordForm key={name.text()} name={name} original={none}/>
    :change_record(record) => <RecordForm key={record.id} name={record.name} original={record}/>
  }
}

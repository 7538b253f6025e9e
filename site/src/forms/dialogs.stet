// Draws whichever dialog is open.
import ./current
import ./delegate_form { DelegateForm }
import ./move_form { MoveForm }

pub view Dialogs() {
  form = current.form else return

  match form {
    :move(from, to) => <MoveForm from={from} to={to}/>
    :delegate(cut) => <DelegateForm cut={cut}/>
  }
}

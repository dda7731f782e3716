// The dialogs that a part's screen can open.
import ../workshop
import ./test_dialog { TestDialog }

pub type Intent = test(serial: Text)

pub view PartDialog(intent: Intent, on.close) {
  match intent {
    :test(serial) => if workshop.register.parts.get(serial) is some(part) {
      <TestDialog key={part.serial} part={part} on.close={on.close()}/>
    }
  }
}

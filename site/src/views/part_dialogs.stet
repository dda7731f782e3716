// The dialogs that a part's screen can open.
import ../workshop
import ./dismantle_dialog { DeleteDialog, DismantleDialog, ScrapDialog }
import ./slot_dialogs { FitDialog, RemoveDialog }
import ./test_dialog { TestDialog }

pub type Step = test | fit(slot: Size) | remove | dismantle | scrap | delete

// What someone has asked to do, and to which part.
pub data Intent { serial: Text, step: Step }

pub fn Intent.new(take serial: Text, step: Step) -> Intent { Intent { serial, step } }

pub view PartDialog(intent: Intent, on.close) {
  part = workshop.register.parts.get(intent.serial) else return

  match intent.step {
    :test => <TestDialog key={part.serial} part={part} on.close={on.close()}/>
    :fit(slot) => <FitDialog
      key={(part.serial, slot)}
      assembly={part}
      slot={slot}
      on.close={on.close()}
    />
    :remove => <RemoveDialog serial={part.serial} on.close={on.close()}/>
    :dismantle => <DismantleDialog key={part.serial} assembly={part} on.close={on.close()}/>
    :scrap => <ScrapDialog serial={part.serial} on.close={on.close()}/>
    :delete => <DeleteDialog serial={part.serial} on.close={on.close()}/>
  }
}

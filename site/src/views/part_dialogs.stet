// The dialogs that a part's screen can open.
import widgets/toasts
import ../rules/premises { untouched }
import ../rules/wording
import ../workshop
import ./dismantle_dialog { DeleteDialog, DismantleDialog, ScrapDialog }
import ./slot_dialogs { FitDialog, RemoveDialog }
import ./test_dialog { TestDialog }

pub type Step = test | fit(slot: Size) | remove | dismantle | scrap | delete

// What someone has asked to do, and to which part.
pub data Intent { serial: Text, step: Step }

pub fn Intent.new(take serial: Text, step: Step) -> Intent { Intent { serial, step } }

// It takes the premises for whichever dialog it opens. It closes once its part is deleted, since
// the next part with that serial may be of any kind.
pub view PartDialog(intent: Intent, on.close) {
  var premises = untouched(workshop.book, intent.serial)
  live is_deleted =
    not @premises.any(it => it is :same_part(_) and not it.is_outdated(workshop.book))

  task close_once_deleted {
    run while @is_deleted

    toasts.show(wording.deleted(intent.serial), kind: :error)
    on.close()
  }

  if @is_deleted { return }

  part = workshop.register.parts[intent.serial]

  match intent.step {
    :test => <TestDialog key={part.serial} part={part} premises={@premises} on.close={on.close()}/>
    :fit(slot) => <FitDialog
      key={(part.serial, slot)}
      assembly={part}
      slot={slot}
      premises={@premises}
      on.close={on.close()}
    />
    :remove => <RemoveDialog serial={part.serial} premises={@premises} on.close={on.close()}/>
    :dismantle => <DismantleDialog
      key={part.serial}
      assembly={part}
      premises={@premises}
      on.close={on.close()}
    />
    :scrap => <ScrapDialog serial={part.serial} premises={@premises} on.close={on.close()}/>
    :delete => <DeleteDialog serial={part.serial} premises={@premises} on.close={on.close()}/>
  }
}

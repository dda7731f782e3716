// What a change to an assembly will cost, said before it's confirmed.
import ../rules/wording
import ../workshop

// Names the tests that become void if these assemblies are changed.
pub view VoidsTests(assemblies: [Text]) {
  live tested = assemblies.filter(it => workshop.register.has_valid_test(it))

  if not @tested.is_empty() {
    <p class="alert warning">"This voids the tests of {wording.list(@tested)}."</p>
  }
}

pub view Fate(serial: Str) {
  if workshop.register.parts.get(serial)?.kind.is_glued == true {
    <p class="alert danger">
      "{serial} is glued in. It will be lost, and can never return to stock."
    </p>
  } else {
    <p class="alert">"{serial} will be unbolted, and go back to stock."</p>
  }
}

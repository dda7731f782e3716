// This browser's settings. They're apart from workshop.stet, so that the code which saves them
// without asking can't reach the register.
import json { Json }
import storage
import ./rules/matching { Tolerance }

data Settings { technician: Text = "", tolerance: Tolerance = 10 }
Settings is Json

live store = storage.slot("settings", Settings {})

pub live technician = @store.value.technician
pub live tolerance = @store.value.tolerance

pub fn set_tolerance(volts: Tolerance) { @store.change(it => it.tolerance = volts) }

pub fn set_technician(name: Str) { @store.change(it => it.technician = name) }

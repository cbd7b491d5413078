// The host's form, which is saved so that she only ever has to enter her case once.
import storage
import ../rules/form { Form }
import ../rules/presets { Preset }

live saved = storage.slot("setup", Form { rows: Preset.tournament.rows() })

pub live form = @saved.value

pub fn change(make_change: pure fn(edit Form)) { @saved.change(make_change) }

// Says where the host's keys are going, so that the clock never sends them somewhere else.

pub fn is_in(selector: Str) -> Bool { Window.find(selector, "").any(((_, has_focus)) => has_focus) }

// Each step of an exchange takes the focus as it appears, unless she's typing something else.
pub fn is_free_for_exchange() -> Bool { is_in(".turn input") or not is_in("input") }

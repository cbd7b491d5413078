// Says where the host's keys are going, so that the clock never sends them somewhere else.

pub fn is_in(selector: Str) -> Bool { Window.find(selector, "").any(((_, has_focus)) => has_focus) }

// Follows whether the host is in the field that the selector finds. The field has to call `enter`
// when it gets the focus, and `leave` when it loses it.
pub helper field(selector: Str) {
  pub var is_in_use = false

  pub fn enter() { @is_in_use = true }

  pub action leave() {
    restart if running

    // If the field went in the middle of a click, what she's clicking on would move away.
    if not Window.find("button:enabled:active", "").is_empty() {
      await Window.wait_for(["mouseup"])
    }

    // She's still in the field if she has only gone to another window.
    @is_in_use = is_in(selector)
  }
}

// Keeps the screen from going dark. It's behind a port, so that tests can see whether it's awake.
import browser

pub port Display {
  // This lasts until the page is hidden. A browser may refuse it, as on a low battery.
  keep_awake() within forever
  let_sleep() within forever
}

var wake_lock: WakeLockSentinel? = none

pub data BrowserDisplay {}

pub BrowserDisplay is Display {
  fn keep_awake(self) -> Display.keep_awake {
    if window.supports("WakeLock") {
      display.wake_lock = (await navigator.wake_lock.request()) catch _ { none }
    }

    :ok
  }

  fn let_sleep(self) -> Display.let_sleep {
    if display.wake_lock.take() is some(lock) {
      await lock.release() catch _ {}
    }

    :ok
  }
}

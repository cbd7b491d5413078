pub view TopBar() {
  <header class="top-bar">
    <p class="wordmark"><img src="/icon.svg" alt="" width="28" height="28"/>"Last Hand"</p>
  </header>
}

// Keeps a second tap from taking the verdict away. Prying scrolls to the verdict, so any button may
// come up under the finger that pried.

// Call this as the lid comes off.
pub action start() {
  restart if running

  await sleep(1s)
}

// A press is judged by when it began, since a slow one may end after the second is up. It may begin
// anywhere, since the page may be moving under it.
var is_press_early = false

task judge_presses {
  loop {
    await Window.wait_for(["pointerdown"])
    @is_press_early = start.running
  }
}

// Use this for any button that would replace or cover the verdict.
pub view GuardedButton(children: view(), on.press, ...button) {
  // A key's click has a count of 0, and is never held up.
  <button ... on.click={if not @is_press_early or event.click_count == 0 { on.press() }}>
    children()
  </button>
}

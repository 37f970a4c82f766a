// Offers Undo in a toast, for the keys and for the recording.
import widgets/toasts

// Changes that follow one another share one toast, which goes back a step at each press. So a
// slip can't take away the Undo of the slip before it. They're all forgotten once the toast goes.
pub helper recent<Change: Copy + Owned>(duration: Duration, on.undo: Change) {
  var steps: List<(Text, Change)> = []

  pub action add(notice: Text, change: Change) {
    restart if running

    @steps.push((notice, change))
    while @steps.last() is some((text, latest)) {
      if not await toasts.show_with_button(text, "Undo", duration: duration) { break }
      _ = @steps.pop()
      await on.undo(latest)

      // The next button appears in the same place, where a double click would press it too.
      await sleep(500ms)
    }

    @steps.clear()
  }
}

// Tells a screen reader how a turn ended, since the focus goes past the heading to a button.
import page
import ./game
import ./stand/outcome { heading_of }

// This is always on the page, because a status region that appears along with its text may not be
// read.
pub view Announcer() {
  var announcement = ""

  task announce {
    restart on game.phase

    @announcement = ""
    was_covered = await wait_until_uncovered()
    @announcement = match game.phase {
      :ended(ending) => heading_of(ending)
      // A remark has its own region, but that went unheard if it was behind a dialog.
      :composing(some(remark)) if was_covered => remark.text
      else => ""
    }
  }

  <p class="sr-only" role="status">{@announcement}</p>
}

const open_dialog = "dialog[open]"

// Nothing behind a dialog is read. This waits for any to close, and returns whether there was one.
fn wait_until_uncovered() -> Bool {
  was_covered = page.exists(open_dialog)
  while page.exists(open_dialog) {
    await Window.wait_for_match(open_dialog)
    await sleep(250ms)  // The screen reader has to find the region again before it changes.
  }

  was_covered
}

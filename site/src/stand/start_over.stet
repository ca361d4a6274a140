// Starting a new evening, which asks first if there's a fanfare to lose.
import widgets/dialog
import ../game

pub fn ask_to_start_over() {
  is_sure = game.evening.turns.is_empty()
    or await dialog.confirm(
      "Start a new evening?",
      detail: "This evening's fanfare will be lost.",
      accept: "Start afresh",
      is_destructive: true,
    )
  if is_sure { game.start_over() }
}

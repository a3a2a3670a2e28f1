// Starting over: the question, and all that a yes puts back.
import widgets/dialog
import widgets/toasts
import ./desk
import ./selection
import ./shelf
import ./store
import ./trial

pub action offer() {
  skip if running

  forfeit = shelf.forfeit_now()
  is_agreed = await dialog.confirm(
    "Start over?",
    detail: forfeit.text(),
    accept: "Replace my week",
    is_destructive: true,
  )
  if not is_agreed { return }
  if shelf.forfeit_now() != forfeit {
    toasts.show(
      "Your jobs or kept plans have changed since that was asked, so nothing was done. Look them over, and try again.",
      kind: :error,
    )
    return
  }

  if not store.start_over() { return }
  selection.clear()
  trial.set_hours(0)
  desk.open_day(store.week.next_to_issue())
}

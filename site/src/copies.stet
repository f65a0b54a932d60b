// Opening a guest as a copy on the pad, and keeping the changes to it.
import widgets/toasts
import ./desk
import ./guest
import ./guests
import ./shelf

// The guest whose name is on the pad, unless it has been removed.
pub live opened = guests.shelved.get(desk.source?.guest else "")

pub live is_behind =
  @opened is some(saved) and desk.source is some(source) and source.is_behind(saved.edition)

pub action open(id: Text) {
  restart if running

  saved = copy guests.shelved.get(id) else return
  name = guest.signature_in(await saved.text()) else {
    guests.complain("That guest couldn't be opened. Please try again.")
    return
  }

  desk.open(name, id, saved.edition)
  Window.scroll_to("desk")
  Window.focus("desk")
}

pub action keep_changes() {
  skip if running

  saved = copy @opened else return
  source = copy desk.source else return
  next = await saved.next(guest.text_of(desk.finished_name() else return))
  outcome = await shelf.swap(saved.id, saved.version, next.file)
  await guests.look_at_shelf()
  match outcome {
    :saved => {
      desk.mark_kept(source, next.edition)
      toasts.show("Kept the changes.", kind: :success)
    }
    :overtaken =>
      guests.complain("This guest has only just been changed or removed, so nothing was replaced.")
    :failed => guests.complain(
      "The changes couldn't be saved, but they're still on the pad. The browser's storage may be full."
    )
  }
}

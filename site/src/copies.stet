// Opening a guest as a copy on the pad, and keeping the changes to it.
import widgets/toasts
import ./desk
import ./guest
import ./guests
import ./keepsake { Source }
import ./shelf

// The guest whose name is on the pad, unless it has been removed.
pub live opened = guests.shelved.get(desk.source?.guest else "")

// This is also true of a copy whose edition isn't known.
pub live opened_has_changed =
  @opened is some(saved) and desk.source?.edition != shelf.edition_of(saved.version)

pub action open(id: Text) {
  restart if running

  saved = copy guests.shelved.get(id) else return
  name = guest.signature_in(await saved.text()) else {
    guests.complain("That guest couldn't be opened. Please try again.")
    return
  }

  desk.open(name, Source { guest: id, edition: shelf.edition_of(saved.version) })
  Window.scroll_to("desk")
  Window.focus("desk")
}

pub action keep_changes() {
  skip if running

  saved = copy @opened else return
  opening = desk.folio.opening else return
  file = await saved.next_file(guest.text_of(desk.finished_name() else return))
  outcome = await shelf.swap(saved.id, saved.version, file)
  await guests.look_at_shelf()
  match outcome {
    :saved => {
      desk.mark_kept(opening, shelf.edition_of(Files.name(file)))
      toasts.show("Kept the changes.", kind: :success)
    }
    :overtaken =>
      guests.complain("This guest has only just been changed or removed, so nothing was replaced.")
    :failed => guests.complain(
      "The changes couldn't be saved, but they're still on the pad. The browser's storage may be full."
    )
  }
}

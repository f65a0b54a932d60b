// Removing a guest, and taking that back.
import widgets/toasts
import ./guests
import ./shelf { Saved }

// The guests that this tab has removed, with the latest last.
var removed = List<Saved>()
pub live can_take_back = not @removed.is_empty()

pub action remove(id: Text) {
  skip if running for id

  saved = copy guests.shelved.get(id) else return
  number = guests.number_of(id) else return
  outcome = await shelf.swap(id, saved.version, none)
  if outcome == :saved { @removed.push(saved) }
  await guests.look_at_shelf()
  match outcome {
    :saved => offer_back(id, number)
    :overtaken => guests.complain("Guest {number} has only just changed, and so was left alone.")
    :failed => guests.complain("Guest {number} couldn't be removed.")
  }
}

action offer_back(id: Text, number: Int) {
  restart if running

  if await toasts.show_with_button("Removed guest {number}.", "Take it back") { put_back(id) }
}

pub fn take_back() {
  offer_back.stop()
  if @removed.last() is some(latest) { put_back(latest.id) }
}

action put_back(id: Text) {
  skip if running for id

  saved = copy @removed.last_where(it => it.id == id) else return
  if await shelf.swap(id, none, saved.file) == :failed {
    guests.complain(
      "That guest couldn't be saved again. Make some room, and take back the removal before you leave this page."
    )
    return
  }

  @removed.retain(it => it.id != id)
  await guests.look_at_shelf()
}

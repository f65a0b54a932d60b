// Who's on the guest list, and in what order. That's always read back from the shelf, so a guest
// who's listed has been saved.
import storage
import widgets/toasts
import ./desk
import ./guest
import ./order { Order }
import ./shelf { Saved }
import ./signature { Signature }

live places = storage.slot("guest order", Order {})

// This has no value to read. While it exists, the list hears of what other tabs do to the shelf.
live other_tabs = storage.watch(shelf.prefix, on.outside_change: look_again())

pub var shelved = Map<Text, Saved>()
pub var is_loading = true
pub var is_unavailable = false

pub live ids = @places.value.arranged(@shelved.keys())

pub fn look_at_shelf() {
  found = await shelf.all()
  @is_loading = false
  @is_unavailable = found is none
  if found is some(files) { @shelved = Map.of(files, it => (it.id, it)) }
}

task look_at_first { await look_at_shelf() }

action look_again() {
  restart if running

  await look_at_shelf()
}

pub fn complain(text: Str) { toasts.show(text, kind: :error, duration: 0s) }

pub fn add() { save_as_new(desk.finished_name() else return) }

// A double press adds a name once, but the next name needn't wait for this one.
action save_as_new(name: Signature) {
  skip if running for name

  id = shelf.new_id()
  if await shelf.swap(id, none, shelf.new_file(guest.text_of(name))) != :saved {
    complain(
      "This guest couldn't be saved, so the name is still on the pad. The browser's storage may be full."
    )
    return
  }

  desk.clear_away(name)
  listed = @ids + [id]
  @places.change(it => it.take_in(listed))
  look_again()
}

pub fn number_of(id: Str) -> Int? { (try @ids.find(id)) + 1 }

pub fn move(id: Text, before: Text?) {
  listed = copy @ids
  @places.change(it => {
    it.take_in(listed)
    it.move(id, before)
  })
}

pub fn move_earlier(id: Text) {
  if @ids.find(id) is some(at) and at > 0 { move(id, @ids[at - 1]) }
}

pub fn move_later(id: Text) {
  if @ids.find(id) is some(at) { move(id, @ids.get(at + 2)) }
}

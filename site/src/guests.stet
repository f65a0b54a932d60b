// The guest list, and everything that can be done to it. What it shows is always read back from the
// shelf, so a guest who's listed has been saved.
import storage
import worker
import widgets/toasts
import ./desk
import ./guest { Guest }
import ./keepsake { Source }
import ./order { Order }
import ./picture
import ./shelf { Saved }
import ./signature { Signature }
import ./stationery { Stock }

live places = storage.slot("guest order", Order {})
live choice = storage.slot("stationery", Stock.card)
live other_tabs = storage.watch(shelf.prefix, on.outside_change: look_again())

pub var shelved = Map<Text, Saved>()
pub var is_loading = true
pub var is_unavailable = false

// What was found in one version of a guest's file, which is none if it couldn't be read.
pub data Reading { version: Text, guest: Guest? }

pub var readings = Map<Text, Frozen<Reading>>()

pub live stock = @choice.value
pub live ids = @places.value.arranged(@shelved.keys())
pub live unread = @ids.filter(id => @readings.get(id)?.version != @shelved.get(id)?.version)
pub live is_ready = not @ids.is_empty() and @unread.is_empty()

pub fn look_at_shelf() {
  found = await shelf.all()
  @is_loading = false
  @is_unavailable = found is none
  if found is some(files) { @shelved = Map.of(files, it => (it.id, it)) }
  @readings.retain((id, _) => @shelved.has(id))
}

task look_at_first { await look_at_shelf() }

action look_again() {
  restart if running

  await look_at_shelf()
}

// Each flourish passes the rules again as it's read. That takes a tenth of a second for an emperor,
// so a few guests are read at a time, by workers.
const readers = 3

task read_guests {
  loop {
    await until not @unread.is_empty()
    for id in @unread[..min(readers, @unread.size)] { read_guest(id) }
    await until not read_guest.running
  }
}

action read_guest(id: Text) {
  overlap if running

  saved = @shelved.get(id) else return
  text = await Files.read_text(saved.file) else ""
  found = await worker.run(() => guest.from_text(text)) else guest.from_text(text)
  @readings[id] = Frozen.of(Reading { version: saved.version, guest: found })
}

fn complain(text: Str) { toasts.show(text, kind: :error, duration: 0s) }

pub fn add() { save_as_new(desk.finished_name() else return) }

// A double press adds a name once, but the next name needn't wait for this one.
action save_as_new(name: Signature) {
  skip if running for name

  id = shelf.new_id()
  if await shelf.swap(id, none, shelf.new_file(guest.text_of(name))) != :saved {
    complain(
      "This guest couldn't be saved, so the name is still on the pad. The browser's storage may be full."
    )
    return
  }

  desk.clear_away(name)
  listed = @ids + [id]
  @places.change(it => it.take_in(listed))
  look_again()
}

// The guest whose name is on the pad, unless it has been removed.
pub live opened = @shelved.get(desk.source?.guest else "")

// This is also true of a copy whose edition isn't known.
pub live opened_has_changed =
  @opened is some(saved) and desk.source?.edition != shelf.edition_of(saved.version)

pub action open(id: Text) {
  restart if running

  saved = copy @shelved.get(id) else return
  name = guest.signature_in(await Files.read_text(saved.file) else "") else {
    complain("That guest couldn't be opened. Please try again.")
    return
  }

  desk.open(name, Source { guest: id, edition: shelf.edition_of(saved.version) })
  Window.scroll_to("desk")
  Window.focus("desk")
}

pub action keep_changes() {
  skip if running

  saved = copy @opened else return
  opening = desk.folio.opening else return
  file = await saved.next_file(guest.text_of(desk.finished_name() else return))
  outcome = await shelf.swap(saved.id, saved.version, file)
  await look_at_shelf()
  match outcome {
    :saved => {
      desk.mark_kept(opening, shelf.edition_of(Files.name(file)))
      toasts.show("Kept the changes.", kind: :success)
    }
    :overtaken =>
      complain("This guest has only just been changed or removed, so nothing was replaced.")
    :failed => complain(
      "The changes couldn't be saved, but they're still on the pad. The browser's storage may be full."
    )
  }
}

pub fn number_of(id: Str) -> Int? { (try @ids.find(id)) + 1 }

pub fn move(id: Text, before: Text?) {
  listed = copy @ids
  @places.change(it => {
    it.take_in(listed)
    it.move(id, before)
  })
}

pub fn move_earlier(id: Text) {
  if @ids.find(id) is some(at) and at > 0 { move(id, @ids[at - 1]) }
}

pub fn move_later(id: Text) {
  if @ids.find(id) is some(at) { move(id, @ids.get(at + 2)) }
}

// The guests that this tab has removed, with the latest last.
var removed = List<Saved>()
pub live can_take_back = not @removed.is_empty()

pub action remove(id: Text) {
  skip if running for id

  saved = copy @shelved.get(id) else return
  number = number_of(id) else return
  outcome = await shelf.swap(id, saved.version, none)
  if outcome == :saved { @removed.push(saved) }
  await look_at_shelf()
  match outcome {
    :saved => offer_back(id, number)
    :overtaken => complain("Guest {number} has only just changed, and so was left alone.")
    :failed => complain("Guest {number} couldn't be removed.")
  }
}

action offer_back(id: Text, number: Int) {
  restart if running

  if await toasts.show_with_button("Removed guest {number}.", "Take it back") { put_back(id) }
}

pub fn take_back() {
  offer_back.stop()
  if @removed.last() is some(latest) { put_back(latest.id) }
}

action put_back(id: Text) {
  skip if running for id

  saved = copy @removed.last_where(it => it.id == id) else return
  if await shelf.swap(id, none, saved.file) == :failed {
    complain(
      "That guest couldn't be saved again. Make some room, and take back the removal before you leave this page."
    )
    return
  }

  @removed.retain(it => it.id != id)
  await look_at_shelf()
}

pub fn choose(chosen: Stock) { @choice.set(chosen) }

pub fn download(id: Str) {
  shown = @readings.get(id)?.guest else return
  number = number_of(id) else return
  svg = picture.of_piece(shown.likeness.piece(@stock), desk.inkwell)
  Files.download(Files.from_bytes("guest-{number}-{@stock.name}.svg", "image/svg+xml", svg))
}

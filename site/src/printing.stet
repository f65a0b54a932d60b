// Getting onto paper: the guests' stationery, a piece as a file, and what the browser prints.
import storage
import ./desk
import ./guests
import ./picture
import ./reader
import ./stationery { Stock }

live choice = storage.slot("stationery", Stock.card)
pub live stock = @choice.value

// The browser usually prints the sheet.
pub var is_for_guests = false

pub fn choose(chosen: Stock) { @choice.set(chosen) }

pub fn download(id: Str) {
  shown = reader.readings.get(id)?.guest else return
  number = guests.number_of(id) else return
  svg = picture.of_piece(shown.likeness.piece(@stock), desk.inkwell)
  Files.download(Files.from_bytes("guest-{number}-{@stock.name}.svg", "image/svg+xml", svg))
}

pub action print_guests() {
  restart if running

  @is_for_guests = true
  await next_draw()
  Window.print()
}

pub action print_sheet() {
  restart if running

  @is_for_guests = false
  await next_draw()
  Window.print()
}

// A phone's browser may say that it has printed while its dialog is still reading the page. So the
// guests stay until the page is next used.
task go_back_to_the_sheet {
  run while @is_for_guests

  await Window.wait_for(["pointerdown", "keydown"])
  @is_for_guests = false
}

// Which of the two things the browser prints: the sheet, as it usually does, or the guests.
pub var is_for_guests = false

pub action print_guests() {
  restart if running

  @is_for_guests = true
  await next_draw()
  Window.print()
}

pub action print_sheet() {
  restart if running

  @is_for_guests = false
  await next_draw()
  Window.print()
}

// A phone's browser may say that it has printed while its dialog is still reading the page. So the
// guests stay until the page is next used.
task go_back_to_the_sheet {
  run while @is_for_guests

  await Window.wait_for(["pointerdown", "keydown"])
  @is_for_guests = false
}

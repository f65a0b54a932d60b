// What's on the desk, and everything that can be done to it.
import storage
import extra/undo { History }
import widgets/toasts
import ./keepsake { Keepsake }
import ./pen { Trail }
import ./picture
import ./ranks { Rank }
import ./samples { Sample }
import ./scribe { Rejection }
import ./signature { Signature, Stroke }
import ./stationery { Cut, Inkwell }
import ./vector { Vector }

// Each tab has a desk of its own, and the one that was changed last is kept.
live kept = storage.slot("signature", Keepsake {})

pub var work = @kept.value.signature()
pub var history = history_of(@work)
pub var inkwell = @kept.value.inkwell
pub var trail: Trail? = none

// The drafts that were thrown away in the signing that was just made.
pub var rejections: List<Rejection> = []
pub var shows_working = false

// How much of the latest signing has been drawn, from 0 to 1.
pub var drawn = 1.0

pub live rank = @work.rank()
pub live is_blank = @work.strokes.is_empty()
pub live is_signed = @rank != :plain
pub live can_sign = not @is_blank and @rank != :emperor

// After a reload, the signings can still be undone one by one.
fn history_of(signature: Signature) -> History<Signature> {
  var earlier = copy signature, steps = List<Signature>()
  while not earlier.flourishes.is_empty() {
    earlier.take_back()
    steps.push(earlier)
  }

  var restored = History<Signature>.new(max_steps: 100)
  for step in steps.reversed() { restored.record(step) }
  restored
}

fn keep() { @kept.set(keepsake.of(@work, @inkwell)) }

// Only one pointer writes at a time, so a second finger leaves no mark.
pub fn put_pen_down(pointer: Int, place: Vector) {
  lift_pen(pointer)
  if @is_signed { remind() } else if @trail is none { @trail = Trail(pointer, place) }
}

action remind() {
  skip if running

  toasts.show("To write more, undo the signings or start a new name.", duration: 4s)
  await sleep(4s)
}

pub fn move_pen(pointer: Int, place: Vector) {
  if edit @trail is some(trail) and trail.pointer == pointer { trail.reach(place) }
}

pub fn lift_pen(pointer: Int) {
  if @trail is some(trail) and trail.pointer == pointer { write(@work.strokes + [trail.stroke()]) }
}

pub fn borrow(sample: Sample) { write(sample.strokes()) }

pub fn start_over() { write([]) }

fn write(strokes: [Stroke]) { change_to(Signature(@work.nib, strokes)) }

// Another nib would alter the handwriting, and change which of the flourishes' lines are thick.
pub fn change_nib(cut: Cut) {
  if not @is_signed { change_to(Signature(cut.nib(), @work.strokes)) }
}

pub fn dip_into(chosen: Inkwell) {
  @inkwell = chosen
  keep()
}

pub fn show_working(is_shown: Bool) { @shows_working = is_shown }

pub fn sign() {
  if @can_sign { promote(@work) }
}

// Signs at the same rank again, with other flourishes.
pub fn try_another() {
  if not @is_signed { return }
  var humbler = copy @work
  humbler.take_back()
  promote(humbler)
}

fn promote(take signature: Signature) {
  before = signature.rank()
  rejected = scribe.sign(edit signature, Random.below(1_000_000_000))
  if signature.rank() == before {
    toasts.show("No flourish would fit that time. Please try again.", kind: :warning)
    return
  }

  change_to(signature)
  @rejections = rejected
  draw_slowly()
}

pub fn download(shown: Rank) {
  svg = picture.svg(@work, shown, @inkwell)
  Files.download(Files.from_bytes(picture.file_name(shown), "image/svg+xml", svg))
}

pub fn undo() {
  put_pen_away()
  if @history.undo(edit @work) { keep() }
}

pub fn redo() {
  put_pen_away()
  if @history.redo(edit @work) { keep() }
}

fn change_to(take signature: Signature) {
  put_pen_away()
  if signature == @work { return }
  @history.record(replace(edit @work, signature))
  keep()
}

// Whatever is half drawn belongs to the signature that's being replaced.
fn put_pen_away() {
  @trail = none
  @rejections = []
  draw_slowly.stop()
  @drawn = 1.0
}

action draw_slowly() {
  restart if running

  if Window.matches_media("(prefers-reduced-motion: reduce)") { return }
  milliseconds = 1100.0 + 200.0 * F64(Int(@rank))
  @drawn = 0.0
  start = await Window.next_frame()
  while @drawn < 1.0 {
    now = await Window.next_frame()
    @drawn = min((now - start) / milliseconds, 1.0)
  }
}

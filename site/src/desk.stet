// What's on the desk, and everything that can be done to it.
import storage
import widgets/toasts
import ./dice
import ./folio { Folio }
import ./grip { Grip, Pointer }
import ./keepsake { Keepsake }
import ./picture
import ./ranks { Rank }
import ./samples { Sample }
import ./scribe { Rejection }
import ./signature { Signature }
import ./source { Source }
import ./stationery { Cut, Inkwell }
import ./vector { Vector }
import ./wording

// Each tab has a desk of its own, and the name that was changed last is kept.
live kept = storage.slot("signature", Keepsake {})

pub var folio = reopen()
pub var inkwell = @kept.value.inkwell
var grip = Grip()

// The drafts that were thrown away in the signing that was just made.
pub var rejections: List<Rejection> = []
pub var shows_working = false

// How much of the latest signing has been drawn, from 0 to 1.
pub var drawn = 1.0

pub live trail = @grip.trail
pub live ignores_fingers = @grip.ignores_fingers
pub live work = @folio.signature
pub live source = @folio.source()
pub live rank = @work.rank()
pub live is_blank = @work.strokes.is_empty()
pub live is_signed = @rank != :plain
pub live can_sign = not @is_blank and @rank != :emperor

fn reopen() -> Folio { Folio(@kept.value) }

// What another version of the page saved may not pass this one's checks.
task own_up_to_losses {
  lost = @kept.value.flourishes.size - @work.flourishes.size
  if @kept.is_unreadable { warn("The saved signature couldn't be read.") }
  if lost > 0 { warn(wording.left_out(lost)) }
}

fn warn(text: Str) { toasts.show(text, kind: :warning, duration: 0s) }

fn as_it_is() -> Keepsake { keepsake.of(@work, @inkwell, source: @source) }

fn keep() { @kept.set(as_it_is()) }

// An empty desk has only its nib to keep, and that mustn't replace a name from another tab.
fn keep_nib() {
  cut = stationery.cut_of(@work.nib)
  @kept.change(it => if it.strokes.is_empty() { it.cut = cut })
}

pub fn make_way_for(pointer: Pointer) { @grip.make_way_for(pointer) }

pub fn put_pen_down(pointer: Pointer, id: Int, place: Vector) {
  lift_pen(id)
  if not @grip.touch_pad(pointer) { return }
  if @is_signed { remind() } else { @grip.begin(pointer, id, place) }
}

action remind() {
  skip if running

  toasts.show("To write more, undo the signings or start a new name.", duration: 4s)
  await sleep(4s)
}

pub fn move_pen(id: Int, place: Vector) { @grip.reach(id, place) }

pub fn lift_pen(id: Int) {
  if @trail?.pointer == id { finish_stroke() }
}

fn finish_stroke() {
  if @grip.finish() is some(trail) and @folio.write(trail.stroke()) { keep() }
}

pub fn borrow(sample: Sample) { change(it => it.begin_again(sample.strokes())) }

pub fn start_over() {
  change(it => it.begin_again([]))
  @grip.let_fingers_back()
}

// The name as it's to be saved, with any stroke that's under way, or none if the pad is blank.
pub fn finished_name() -> Signature? {
  finish_stroke()
  if @is_blank { none } else { @work }
}

// Saving takes a moment, and whatever has been done on the pad since then stays there.
pub fn clear_away(saved: Signature) {
  if @work != saved { return }
  _ = @folio.begin_again([])
  keep()
  settle()
}

pub fn open(saved: Signature, guest: Text, edition: Text) {
  change(it => {
    it.open(saved, guest, edition)
    true
  })
}

// This is no change to the name, so it mustn't replace one that another tab has saved since.
pub fn mark_kept(source: Source, edition: Text) {
  @folio.mark_kept(source, edition)
  here = as_it_is()
  @kept.change(it => it.catch_up_with(here))
}

pub fn change_nib(cut: Cut) {
  if cut.nib() == @work.nib { return }
  before = copy @work.flourishes
  change(it => it.change_nib(cut.nib())) catch clash {
    toasts.show(wording.nib_refused(cut, clash), kind: :warning, duration: 12s)
    return
  }

  bent = @work.flourishes.count(flourish => not before.has(flourish))
  if bent > 0 { toasts.show(wording.bent(bent)) }
}

pub fn dip_into(chosen: Inkwell) {
  @inkwell = chosen
  @kept.change(it => it.inkwell = chosen)
}

pub fn show_working(is_shown: Bool) { @shows_working = is_shown }

pub fn sign() {
  finish_stroke()
  if @can_sign { show_signing(@folio.sign(dice.new_seed())) }
}

pub fn try_another() {
  if @is_signed { show_signing(@folio.try_another(dice.new_seed())) }
}

fn show_signing(outcome: List<Rejection>?) {
  rejected = outcome else {
    toasts.show("No flourish would fit that time. Please try again.", kind: :warning)
    return
  }

  settle()
  keep()
  @rejections = rejected
  draw_slowly()
}

pub fn download(shown: Rank) {
  svg = picture.svg(@work, shown, @inkwell)
  Files.download(Files.from_bytes(picture.file_name(shown), "image/svg+xml", svg))
}

pub fn undo() { change(it => it.undo()) }

pub fn redo() { change(it => it.redo()) }

// A stroke that's under way is written first, as far as it got, so that it can't be lost.
fn change<E>(make_change: fn(edit Folio) -> Bool fails E) {
  finish_stroke()
  was_blank = @is_blank
  if make_change(edit @folio) {
    if was_blank and @is_blank { keep_nib() } else { keep() }
  }

  settle()
}

// Whatever is half drawn belongs to the signature that was there before.
fn settle() {
  @rejections = []
  draw_slowly.stop()
  @drawn = 1.0
}

action draw_slowly() {
  restart if running

  if Window.matches_media("(prefers-reduced-motion: reduce)") { return }
  milliseconds = 1100.0 + 200.0 * F64(Int(@rank))
  @drawn = 0.0
  start = await Window.next_frame()
  while @drawn < 1.0 {
    now = await Window.next_frame()
    @drawn = min((now - start) / milliseconds, 1.0)
  }
}

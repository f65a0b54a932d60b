// Sign everyone: each guest who's below a rank is signed up to it, and saved, one after another.
import worker
import ./guest
import ./guests
import ./ranks { Rank }
import ./shelf

// `short` is how many of those who are done fell short of the rank.
pub data Progress { rank: Rank, due: Int, done: Int = 0, short: Int = 0, has_failed: Bool = false }

pub var progress: Progress? = none
pub var is_stopping = false

pub action sign(rank: Rank) {
  skip if running

  @is_stopping = false
  due = guests.ids.filter(id => is_below(id, rank))
  var now = Progress { rank, due: due.size }
  for id in due {
    @progress = now
    match await sign_guest(id, rank) {
      :done => {}
      :fell_short => now.short += 1
      :stopped => break
      :failed => {
        now.has_failed = true
        break
      }
    }

    now.done += 1
  }

  @progress = now
}

pub fn stop() { @is_stopping = true }

fn is_below(id: Str, rank: Rank) -> Bool {
  guests.readings.get(id)?.guest is some(listed) and Int(listed.likeness.rank) < Int(rank)
}

type Ending = done | fell_short | stopped | failed

// If the guest is changed while it's being signed, that change stands, and it's signed afresh.
fn sign_guest(id: Text, rank: Rank) -> Ending {
  loop {
    saved = copy guests.shelved.get(id) else return :done
    (text, seed) = (await Files.read_text(saved.file) else "", Random.below(1_000_000_000))
    signed = await worker.run(() => guest.signed_up_to(text, rank, seed))
      else guest.signed_up_to(text, rank, seed)
    if @is_stopping { return :stopped }
    ending: Ending = if signed.has_reached { :done } else { :fell_short }
    file = shelf.new_file(signed.text else return ending)
    outcome = await shelf.swap(id, saved.version, file)
    await guests.look_at_shelf()
    if outcome == :saved { return ending }
    if outcome == :failed or guests.is_unavailable { return :failed }
  }
}

pub fn Progress.report(self, is_under_way: Bool) -> Text {
  count = "{@done - @short} of {@due.with_noun("guest", "guests")} up to {@rank.title}"
  if is_under_way { return "Signed {count} so far." }
  if @due == 0 { return "Nobody is below {@rank.style}." }
  if @has_failed {
    return "Signed {count}, but the next couldn't be saved. The browser's storage may be full."
  }

  if @done < @due { return "Stopped after signing {count}." }
  if @short > 0 {
    return "Signed {count}. No flourish would fit the rest that time, so please try again."
  }

  "Signed {count}."
}

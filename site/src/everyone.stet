// Sign everyone: each guest who's below a rank is signed up to it, and saved, one after another.
import worker
import ./dice
import ./guest
import ./guests
import ./ranks { Rank }
import ./reader
import ./shelf

// `short` is how many of those who are done fell short of the rank.
pub data Progress { rank: Rank, due: Int, done: Int, short: Int, has_failed: Bool }

// One press of the button. Each guest who was below the rank is waiting, or signed, or fell short.
data Round {
  rank: Rank,
  waiting: List<Text>,
  signed: Int = 0,
  short: List<Text> = [],
  has_failed: Bool = false,
}

// Guests who have been removed unsigned aren't counted.
fn Round.progress(self, listed: [Text]) -> Progress {
  short = @short.count(id => listed.has(id))
  done = @signed + short
  due = done + @waiting.count(id => listed.has(id))
  Progress { rank: @rank, due, done, short, has_failed: @has_failed }
}

var round: Round? = none
pub live progress = @round?.progress(guests.ids)
pub var is_stopping = false

pub action sign(rank: Rank) {
  skip if running

  @is_stopping = false
  var now = Round { rank, waiting: guests.ids.filter(id => is_below(id, rank)) }
  loop {
    @round = now

    // A guest who's removed stays waiting, in case the removal is taken back in time.
    id = copy now.waiting.first_where(it => guests.shelved.has(it)) else break
    match await sign_guest(id, rank) {
      :done => now.signed += 1
      :fell_short => now.short.push(id)
      :removed => continue
      :stopped => break
      :failed => {
        now.has_failed = true
        break
      }
    }

    now.waiting.retain(it => it != id)
  }

  @round = now
  @stayed = @saves
}

pub fn stop() { @is_stopping = true }

// A guest who has just been saved isn't known to be below anything until it has been read again.
fn is_below(id: Str, rank: Rank) -> Bool {
  not reader.unread.has(id)
    and reader.readings.get(id)?.guest is some(listed)
    and Int(listed.likeness.rank) < Int(rank)
}

data Save { id: Text, version: Text }

live saves = guests.shelved.map((id, saved) => Save { id, version: saved.version })
live below = @saves.filter(it => @round is some(last) and is_below(it.id, last.rank))

// The guests who have been listed, just as they are, ever since the round ended.
var stayed = List<Save>()

// The last line goes when a guest below its rank comes. One who came during the round is enough, if
// the line would say that everyone has been signed.
task withdraw_report {
  run while not sign.running
  restart on @saves, @below

  edit last = @round else return

  // A guest who's taken back from now on comes afresh.
  @stayed.retain(it => @saves.has(it))
  last.waiting.retain(id => guests.shelved.has(id))
  last.short.retain(id => guests.shelved.has(id))
  is_complete = last.waiting.is_empty() and last.short.is_empty()
  if @below.any(it => is_complete or not @stayed.has(it)) { @round = none }
}

type Ending = done | fell_short | removed | stopped | failed

// If the guest is changed while it's being signed, that change stands, and it's signed afresh.
fn sign_guest(id: Text, rank: Rank) -> Ending {
  loop {
    saved = copy guests.shelved.get(id) else return :removed
    (text, seed) = (await saved.text(), dice.new_seed())
    signed = await worker.run(() => guest.signed_up_to(text, rank, seed))
      else guest.signed_up_to(text, rank, seed)
    if @is_stopping { return :stopped }
    ending: Ending = if signed.has_reached { :done } else { :fell_short }
    file = shelf.new_file(signed.text else return ending)
    outcome = await shelf.swap(id, saved.version, file)
    await guests.look_at_shelf()
    if outcome == :saved { return ending }
    if outcome == :failed or guests.is_unavailable { return :failed }
  }
}

pub fn Progress.report(self, is_under_way: Bool) -> Text {
  count = "{@done - @short} of {@due.with_noun("guest", "guests")} up to {@rank.title}"
  if is_under_way { return "Signed {count} so far." }
  if @due == 0 { return "Nobody is below {@rank.style}." }
  if @has_failed {
    return "Signed {count}, but the next couldn't be saved. The browser's storage may be full."
  }

  if @done < @due { return "Stopped after signing {count}." }
  if @short > 0 {
    return "Signed {count}. No flourish would fit the rest that time, so please try again."
  }

  "Signed {count}."
}

// Sign everyone: each guest who's below a rank is signed up to it, and saved, one after another.
import worker
import ./dice
import ./guest
import ./guests
import ./ranks { Rank }
import ./reader
import ./round { Ending, Entry, Round }
import ./shelf

// While it runs, this keeps those who are removed, in case they're taken back in time.
var latest: Round? = none
pub var is_stopping = false

live list = guests.ids.filter_map(id => entry_of(id))
pub live progress = @latest?.among(@list)

fn entry_of(id: Text) -> Entry? {
  version = (try guests.shelved.get(id)).version
  reading = reader.readings.get(id)
  Entry {
    id,
    version,
    rank: if reading?.version == version { reading?.guest?.likeness.rank } else { none },
  }
}

pub action sign(rank: Rank) {
  skip if running

  @is_stopping = false
  @latest = Round(rank, @list)
  while @progress?.next_guest() is some(id) {
    ending = await sign_guest(id, rank)
    if edit @latest is some(now) { now.record(id, ending) }
    if ending is :stopped | :failed { break }
  }
}

pub fn stop() { @is_stopping = true }

// If the guest is changed while it's being signed, that change stands, and it's signed afresh.
fn sign_guest(id: Text, rank: Rank) -> Ending {
  loop {
    saved = copy guests.shelved.get(id) else return :removed
    (text, seed) = (await saved.text(), dice.new_seed())
    signed = await worker.run(() => guest.signed_up_to(text, rank, seed))
      else guest.signed_up_to(text, rank, seed)
    if @is_stopping { return :stopped }
    ending: Ending = if signed.has_reached { :signed } else { :fell_short }
    file = shelf.new_file(signed.text else return ending)
    outcome = await shelf.swap(id, saved.version, file)
    await guests.look_at_shelf()
    if outcome == :saved { return ending }
    if outcome == :failed or guests.is_unavailable { return :failed }
  }
}

task keep_the_line_true {
  run while @latest is not none and not sign.running
  restart on @list

  @latest = @latest?.outlasting(@list)
}

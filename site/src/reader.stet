// Reads each guest's file for the list, and reads it again whenever it has a new version.
import worker
import ./guest { Guest }
import ./guests

// Each flourish passes the rules again as it's read. That takes a tenth of a second for an emperor,
// so a few guests are read at a time, by workers.
const workers = 3

// What was found in one version of a guest's file, which is none if it couldn't be read.
pub data Reading { version: Text, guest: Guest? }

pub var readings = Map<Text, Frozen<Reading>>()

pub live unread =
  guests.ids.filter(id => @readings.get(id)?.version != guests.shelved.get(id)?.version)

pub live is_ready = not guests.ids.is_empty() and @unread.is_empty()

task read_guests {
  loop {
    await until not @unread.is_empty()
    for id in @unread[..min(workers, @unread.size)] { read_guest(id) }
    await until not read_guest.running
  }
}

action read_guest(id: Text) {
  overlap if running

  saved = guests.shelved.get(id) else return
  text = await saved.text()
  found = await worker.run(() => guest.from_text(text)) else guest.from_text(text)
  @readings[id] = Frozen.of(Reading { version: saved.version, guest: found })
}

task forget_removed_guests {
  restart on guests.ids

  @readings.retain((id, _) => guests.shelved.has(id))
}

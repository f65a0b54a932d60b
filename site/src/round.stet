// One press of Sign everyone, and the line that reports it: who's counted, what it says and when it
// goes.
import ./ranks { Rank }

// One save of a guest on the list. `rank` is none until that save has been read, or if it can't be.
pub data Entry { id: Text, version: Text, rank: Rank? }

fn Entry.is_below(self, wanted: Rank) -> Bool { @rank is some(rank) and Int(rank) < Int(wanted) }

fn Entry.is_same_save(self, other: Entry) -> Bool { @id == other.id and @version == other.version }

// Each guest who was below the rank at the press is waiting, or was signed, or fell short of it.
// Once the round has ended, `stayed` has the saves that have been on the list ever since.
pub type Round {
  rank: Rank,
  waiting: List<Text>,
  signed: Int = 0,
  fell_short: List<Text> = [],
  has_failed: Bool = false,
  stayed: List<Entry>? = none,
}

pub fn Round.new(rank: Rank, list: [Entry]) -> Round {
  Round { rank, waiting: list.filter(it => it.is_below(rank)).map(it => copy it.id) }
}

pub fn Round.next_guest(self) -> Text? { @waiting.first() }

// What came of one guest's turn. After `stopped` or `failed`, nobody else has one.
pub type Ending = signed | fell_short | removed | stopped | failed

pub fn Round.record(edit self, id: Text, ending: Ending) {
  if ending is :signed | :fell_short { @waiting.retain(it => it != id) }
  match ending {
    :signed => @signed += 1
    :fell_short => @fell_short.push(id)
    :failed => @has_failed = true
    :removed | :stopped => {}
  }
}

// The round without those who have been removed unsigned. A guest who was signed counts for good.
pub fn Round.among(self, list: [Entry]) -> Round {
  listed = Set.of(list.map(it => copy it.id))
  Round {
    ..self,
    waiting: @waiting.filter(id => listed.has(id)),
    fell_short: @fell_short.filter(id => listed.has(id)),
  }
}

pub fn Round.tried(self) -> Int { @signed + @fell_short.size }

pub fn Round.due(self) -> Int { @tried() + @waiting.size }

fn Round.has_signed_all(self) -> Bool { @waiting.is_empty() and @fell_short.is_empty() }

pub fn Round.line(self, is_under_way: Bool) -> Text {
  count = "{@signed} of {@due().with_noun("guest", "guests")} up to {@rank.title}"
  if is_under_way { return "Signed {count} so far." }
  if @due() == 0 { return "Nobody is below {@rank.style}." }
  if @has_failed {
    return "Signed {count}, but the next couldn't be saved. The browser's storage may be full."
  }

  if @has_signed_all() { return "Signed {count}." }
  if not @waiting.is_empty() { return "Stopped after signing {count}." }
  "Signed {count}. No flourish would fit the rest that time, so please try again."
}

// What's left of a round that has ended, or none if its line has to go. It's asked as the round
// ends, and at each change to the list after that.
//
// The line goes when a guest below its rank comes, by being added, taken back or kept. If it says
// that everyone was signed, any guest below its rank is enough, even one who came during the round.
pub fn Round.outlasting(self, list: [Entry]) -> Round? {
  // Nobody is led to print a guest who's known to be below the rank.
  claim if result is some(left) and left.has_signed_all() {
    every entry in list { not entry.is_below(@rank) }
  }

  stayed = (@stayed else list).filter(was => list.any(it => it.is_same_save(was)))
  left = Round { ..@among(list), stayed }
  below = list.filter(it => it.is_below(@rank))
  has_newcomer = below.any(it => not stayed.any(was => was.is_same_save(it)))
  if has_newcomer or (left.has_signed_all() and not below.is_empty()) { none } else { left }
}

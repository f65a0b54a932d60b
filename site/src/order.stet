// The order of the guests. It's kept apart from them, and only sorts those that there are, so
// nothing that happens to it can lose a guest or list one twice.
import json { Json }

// A removed guest's id stays here, so that it has a place to come back to.
pub data Order { ids: List<Text> = [] }

pub Order is Json

// Guests who have no place come last.
pub fn Order.arranged(self, guests: [Text]) -> List<Text> {
  claim is_permutation(result, guests)

  guests.sorted_by(id => @ids.find(id) else @ids.size)
}

// Gives the last places to those who have none.
pub fn Order.take_in(edit self, guests: [Text]) {
  for id in guests {
    if not @ids.has(id) { @ids.push(id) }
  }
}

// Puts a guest just before another, or last if that's none.
pub fn Order.move(edit self, id: Text, before: Text?) {
  claim @ids.filter(other => other != id) == (old @ids).filter(other => other != id)

  @ids.retain(other => other != id)
  @ids.insert(@ids.find_where(other => other == before) else @ids.size, id)
}

// Which guest the name on the pad is a copy of.
//
// Each opening of a guest makes one copy, which stays that copy however it's written on, signed or
// undone. It's behind if its guest has changed since the copy was opened or last kept, and then the
// pad warns that Keep changes would replace that.

// - `opening` tells this copy from the pad's others, which Undo may bring back. It counts from 0.
// - `guest` is the guest's id.
// - `edition` is the guest's when the copy was opened or last kept (see `shelf.Saved`). It's none
//   if an earlier version of the page saved the pad.
pub data Source { opening: Int, guest: Text, edition: Text? }

// A copy that doesn't know its edition has to be taken as behind.
pub fn Source.is_behind(self, latest_edition: Text) -> Bool { @edition != latest_edition }

// Where the browser keeps the guests. Each has a file of its own, so that saving one can't touch
// another, and because an emperor takes 140 KB, where all of a page's slots share 5 MB.
import browser
import page

pub const prefix = "guest/"

// One save of a guest, which has two marks:
// - `version` is new at every save. It tells whether anyone has written the file.
// - `edition` is new only if the save changes the file's text. It tells whether the guest is any
//   different, which it isn't after Keep changes with no changes.
pub data Saved { id: Text, version: Text, edition: Text, file: File }

// A file's name is its version, which is its edition, a space and a part of its own. Only these two
// functions know that.
fn saved_as(id: Str, file: File) -> Saved {
  name = Files.name(file)
  Saved { id, version: name, edition: name.cut(' ').0, file }
}

fn file_in(edition: Str, text: Str) -> File {
  Files.from_bytes("{edition} {page.uuid()}", "application/json", text)
}

pub fn new_file(text: Str) -> File { file_in(page.uuid(), text) }

// This is empty if the browser can't read the file, and no guest can be made of that.
pub fn Saved.text(self) -> Text { await Files.read_text(@file) else "" }

// The save that would take this one's place. It isn't on the shelf until it's swapped in.
pub fn Saved.next(self, text: Str) -> Saved {
  saved_as(@id, if await @text() == text { file_in(@edition, text) } else { new_file(text) })
}

// Ids sort by their age, which gives a place to a guest whose place wasn't saved.
pub fn new_id() -> Text { "{Clock.now().ms().zero_pad(15)}-{page.uuid()}" }

// These are in order of id, and are none if the browser won't say.
pub fn all() -> List<Saved>? {
  files = try await Storage.files(prefix)
  files.map(((key, file)) => saved_as(key[prefix.size..], file))
}

pub type Outcome = saved | overtaken | failed

// The browser's lock passes no result on, so each call leaves its own here.
var outcomes = Map<Text, Outcome>()

// Replaces a guest's file, so long as it still has the version that the caller saw. None stands for
// no file, so this also adds and removes. The lock keeps other tabs from coming in between.
pub fn swap(id: Str, seen: Text?, file: File?) -> Outcome {
  // A browser has locks only on https and localhost.
  if not navigator.supports("locks") { return await write_if_unchanged(id, seen, file) }

  call = page.uuid()
  _ = await navigator.locks.request("{prefix}{id}", _ => {
    outcome = await write_if_unchanged(id, seen, file)
    @outcomes[call] = outcome
  }) catch _ {
    return :failed
  }

  @outcomes.swap_remove(call) else :failed
}

fn write_if_unchanged(id: Str, seen: Text?, file: File?) -> Outcome {
  key = "{prefix}{id}"
  version: Text? = match await Storage.get_file(key) {
    :found(stored) => Files.name(stored)
    :missing => none
    :failed(_) => return :failed
  }

  if version != seen { return :overtaken }
  if await Storage.set_file(key, file) { :saved } else { :failed }
}

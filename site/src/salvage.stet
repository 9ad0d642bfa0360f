// Stored cases that can't be read, which are kept until someone discards them.
import browser
import storage
import widgets/dialog
import ./case_file
import ./desk

pub var texts = stored_texts()

live other_tabs = storage.watch(desk.storage_key, on.outside_change: look_again())

fn look_again() { @texts = stored_texts() }

// Such a text stays under the open case's key until the next save, when the slot moves it to
// "case.unread", or else to "case.unread.2" and so on.
fn keys() -> List<Text> {
  Storage.keys(:unsent).filter(key => key.starts_with("{desk.storage_key}.unread"))
    + [Text(desk.storage_key)]
}

fn stored_texts() -> List<Text> {
  var found = List<Text>()
  for key in keys() {
    text = Storage.get(:unsent, key) else continue
    is_open = key == desk.storage_key and case_file.read(text) is not none
    if not is_open and not found.has(text) { found.push(text) }
  }

  found
}

pub fn download(text: Str) { Files.download(File([text], "unreadable-case.json")) }

pub action discard(text: Text) {
  skip if running

  question = "Discard the case that couldn't be read?"
  detail = "This can't be undone. To keep a copy, download it first."
  if not await dialog.confirm(
    question,
    detail: detail,
    accept: "Discard for good",
    is_destructive: true,
  ) {
    return
  }

  // Going by the text spares whatever another tab has stored while the question was open.
  for key in keys() {
    if Storage.get(:unsent, key) != text { continue }

    // If there was no room to move the text, the open case has edits that were never saved.
    open_case = copy desk.case
    _ = Storage.set(:unsent, key, none)
    if key == desk.storage_key { desk.save(open_case) }
  }

  look_again()
}

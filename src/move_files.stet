// The files that a move has in the state folder while it's on its way.
//
// All four names begin with the same prefix and the move's id. The mailbox relies on that to find
// and clear away whatever a move has left behind, even if that's only a draft.
import io

const prefix = "firing.move-"

// These two go between the programs. See mailbox.stet.
pub fn request(id: Int) -> Text { "{prefix}{id}" }
pub fn answer(id: Int) -> Text { "{prefix}{id}.answer" }

// The drafts hold the firing with the move, and without it. See move_save.stet.
pub fn new_draft(id: Int) -> Text { "{prefix}{id}.new" }
pub fn old_draft(id: Int) -> Text { "{prefix}{id}.old" }

// Returns the id of each move that has any file.
pub fn list_ids(folder: io.Folder) -> List<Int> {
  var ids =
    folder.list_names().filter_map(name => (try name.strip_prefix(prefix)).cut('.').0.to_int())
  ids.dedup()  // A move may have several files.
  ids
}

// Returns a name for each move that's being saved.
pub fn list_drafts(folder: io.Folder) -> List<Text> {
  folder.list_names().filter(name => name.starts_with(prefix) and name.ends_with(".old"))
}

// From then on, a save that's under way can neither make the move nor take it back.
pub fn drop_drafts(folder: io.Folder, id: Int) {
  folder.remove(new_draft(id), durable: false)
  folder.remove(old_draft(id), durable: false)
}

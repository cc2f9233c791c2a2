// Makes a new election's site.
import io
import json
import ./failures { Refused }
import ./layout { folder_of, latest_file, tree_name, waiting_folder }
import ./pages { Page }
import ./slots

const draft_name = ".nation-draft"

// Builds the tree under another name and then renames it, so that it appears whole or not at all.
pub fn create_site(path: Path, first_pages: [Page]) {
  top = io.Folder.open_or_create(path)
  _lock = top.lock(wait: 0s) catch io.Error { reason: :busy, .. } {
    fail Refused { message: "another init is at work on the site" }
  }

  if top.exists(tree_name) {
    top.sync()  // The init that made it may have died before this.
    fail Refused { message: "the site already has an election" }
  }

  if slots.unfinished_count(top) > 0 {
    fail Refused { message: "the site's journal has an unfinished import from an earlier election" }
  }

  top.remove_tree(draft_name)
  top.make_folders(draft_name, durable: false)
  draft = top.subfolder(draft_name)
  for page in first_pages {
    // A parent's folder is made on the way to its waiting/.
    folder = if page.region.is_place() {
      folder_of(page.region)
    } else {
      waiting_folder(page.region)
    }

    draft.make_folders(folder, durable: false)
    draft.save(latest_file(page.region), json.encode(page), durable: false)
  }

  draft.sync_tree()
  top.rename(draft_name, tree_name)
}

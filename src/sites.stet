// Keeps the tree of pages on disk. The nation's folder is SITE/nation, and each region's has:
//
//   page.json   its latest page
//   regions/    a folder for each child
import io
import json
import ./failures { Refused }
import ./pages { Page }
import ./regions { Region }

pub data Site { folder: Path }

// Builds the tree under another name and then renames it, so that it appears whole or not at all.
pub fn Site.create(self, first_pages: [Page]) {
  io.make_folders(@folder)
  _lock = io.lock("{@folder}/", wait: 0s) catch io.Error { reason: :busy, .. } {
    fail Refused { message: "another init is at work on the site" }
  }

  if io.exists(@tree()) { fail Refused { message: "the site already has an election" } }

  draft: Path = "{@folder}/.nation-draft"
  io.remove_tree(draft)
  for page in first_pages {
    folder = folder_below(draft, page.region)
    io.make_folders(folder, durable: false)
    io.save("{folder}/page.json", json.encode(page), durable: false)
  }

  io.sync_tree(draft)
  io.rename(draft, @tree())
}

fn Site.tree(self) -> Path { "{@folder}/nation" }

fn folder_below(tree: Path, region: Region) -> Path {
  var folder = copy tree
  for name in region.names { folder = "{folder}/regions/{name}" }
  folder
}

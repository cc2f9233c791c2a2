// Where the tree of pages is on disk. The nation's folder is SITE/nation, and each region's has:
//
//   page.json        its latest page
//   version-N.json   each earlier page, which never changes
//   waiting/         an empty file for each child with a version that may not be absorbed yet
//   regions/         a folder for each child
//
// Many backups drop empty folders, so a missing waiting/ is the same as an empty one.
import ./pages { Version }
import ./regions { Region }

pub const tree_name = "nation"

// These paths start at the nation's folder, so the nation's own is "".
pub fn folder_of(region: Region) -> Text { region.names.map(name => "regions/{name}").join("/") }

pub fn latest_file(region: Region) -> Text { path_in(region, "page.json") }

pub fn version_file(region: Region, version: Version) -> Text {
  path_in(region, "version-{version}.json")
}

pub fn waiting_folder(region: Region) -> Text { path_in(region, "waiting") }

// Joining a name to the nation's "" would give a leading slash, which an io.Folder refuses.
fn path_in(region: Region, name: Str) -> Text {
  if region.names.is_empty() { name } else { "{folder_of(region)}/{name}" }
}

// Opens a site, and reads and checks its pages.
import io
import json
import ./failures { Damaged, Refused }
import ./layout { folder_of, latest_file, tree_name, version_file }
import ./pages { Page, Version }
import ./regions { Name, Region }

// Both folders are held open, so it stays the same site whatever is moved, or put at its path.
pub type Site { pub readonly top: io.Folder, pub readonly tree: io.Folder }

// These return the site that `init` made in that folder.
pub fn Site.open_to_read(path: Path) -> Site { open(() => io.Folder.open_to_read(path)) }
pub fn Site.open_to_edit(path: Path) -> Site { open(() => io.Folder.open_to_edit(path)) }

fn open(open_top: fn() -> io.Folder fails io.Error) -> Site {
  no_election = Refused { message: "the site has no election" }
  top = open_top() catch io.Error { reason: :missing | :not_folder, .. } { fail no_election }
  tree = top.subfolder(tree_name) catch io.Error { reason: :missing, .. } { fail no_election }
  Site { top, tree }
}

// The journal is beside the tree, so it's another election's if the tree has been replaced.
pub fn Site.check_in_place(self) {
  if @top.stat(tree_name) is some(found)
      and @tree.stat() is some(held)
      and found.is_same_file(held) {
    return
  }

  fail Damaged { message: "the site's election has been moved or replaced" }
}

// Returns none if the map has no such region.
pub fn Site.find(self, region: Region) -> Page? {
  // A folder may have been lost, so only the parent's page can say that there never was one.
  if not @tree.exists(folder_of(region)) and region.parent_and_name() is some((parent, name)) {
    if not (try @find(parent)).rows.has(name) { return none }
  }

  @latest(region)
}

// This needs no lock, since a page is replaced whole. A version is only kept once it has been the
// latest, so a page that's behind one has been put back.
pub fn Site.latest(self, region: Region) -> Page {
  page = @read_page(latest_file(region), region)
  if not page.has_next_version() { return page }
  next = page.version + 1

  // Importers may have moved on since the first read, so only a second one can tell.
  if @is_kept(region, next) and @read_page(latest_file(region), region).version < next {
    fail Damaged {
      message: "the page of {region.title()} has gone back to version {page.version}, "
        + "since version {next} is kept",
    }
  }

  page
}

// Whether that version is among the region's old ones. The latest may be too, if whoever was about
// to replace it died.
pub fn Site.is_kept(self, region: Region, version: Version) -> Bool {
  @tree.exists(version_file(region, version))
}

// Fails unless the old version with this page's number is the same page.
pub fn Site.check_kept_copy(self, page: Page) {
  if @read_page(version_file(page.region, page.version), page.region) == page { return }
  fail Damaged {
    message: "the page of {page.region.title()} isn't the version {page.version} that's kept",
  }
}

// Returns that version of the region whose latest page is `latest`, or none if it's still to come.
pub fn Site.version_of(self, latest: Page, version: Version) -> Page? {
  claim if succeeds and result is some(page) {
    page.region == latest.region and page.version == version
  }

  if version > latest.version { return none }
  if version == latest.version { return latest }
  page = @read_page(version_file(latest.region, version), latest.region)
  if page.version != version {
    fail Damaged {
      message: "version {page.version} of {page.region.title()} is filed as {version}",
    }
  }

  page
}

// A child's page that its parent's row came from, and its latest, however far that has moved on.
pub data Child { named: Page, latest: Page }

// Steps down from a page to one of its rows. Fails if the child has no version that matches it.
pub fn Site.child(self, parent: Page, name: Name) -> Child {
  require parent.rows.has(name)
  claim if succeeds {
    result.named.region == parent.region.child(name)
      and result.named.candidates == parent.candidates
      and parent.rows.get(name) is some(row)
      and result.named.version == row.version
      and result.named.total == row.tally
  }

  region = parent.region.child(name)
  row = parent.rows[name]
  latest = @latest(region)
  if @version_of(latest, row.version) is some(named)
      and named.total == row.tally
      and named.candidates == parent.candidates {
    return Child { named, latest }
  }

  fail Damaged {
    message: "{region.title()} has no version {row.version} that matches its parent's row",
  }
}

fn Site.read_page(self, file: Str, region: Region) -> Page {
  page = json.decode_saved<Page>(@tree.read(file)) catch json.Error(e) {
    fail Damaged { message: "a page of {region.title()} is damaged: {e}" }
  }

  if page.region != region {
    fail Damaged { message: "a page of {page.region.title()} is filed under {region.title()}" }
  }

  page
}

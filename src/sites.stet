// Keeps the tree of pages on disk. The nation's folder is SITE/nation, and each region's has:
//
//   page.json        its latest page
//   version-N.json   each earlier page, which never changes
//   waiting/         an empty file for each child with a version that may not be absorbed yet
//   regions/         a folder for each child
//
// Many backups drop empty folders, so a missing waiting/ is the same as an empty one.
import io
import json
import ./failures { Damaged, Refused }
import ./journal
import ./pages { Page, Row, Version, follows }
import ./regions { Name, Region }

pub type Site { pub readonly folder: Path }

// Builds the tree under another name and then renames it, so that it appears whole or not at all.
pub fn create(top: Path, first_pages: [Page]) {
  site = Site { folder: top }
  io.make_folders(top)
  _lock = io.lock("{top}/", wait: 0s) catch io.Error { reason: :busy, .. } {
    fail Refused { message: "another init is at work on the site" }
  }

  if io.exists(site.tree()) {
    io.sync(top)  // The init that made it may have died before this.
    fail Refused { message: "the site already has an election" }
  }

  if journal.unfinished_count(site) > 0 {
    fail Refused { message: "the site's journal has an unfinished import from an earlier election" }
  }

  draft: Path = "{top}/.nation-draft"
  io.remove_tree(draft)
  for page in first_pages {
    folder = folder_below(draft, page.region)
    io.make_folders(folder, durable: false)
    if not page.region.is_place() { io.make_folders("{folder}/waiting", durable: false) }
    io.save("{folder}/page.json", json.encode(page), durable: false)
  }

  io.sync_tree(draft)
  io.rename(draft, site.tree())
}

// Returns the site that `create` made in this folder.
pub fn Site.open(folder: Path) -> Site {
  site = Site { folder }
  if not io.exists(site.tree()) { fail Refused { message: "the site has no election" } }
  site
}

// Returns none if the map has no such region.
pub fn Site.find(self, region: Region) -> Page? {
  // A folder may have been lost, so only the parent's page can say that there never was one.
  if not io.exists(@folder_of(region)) and region.parent_and_name() is some((parent, name)) {
    if not (try @find(parent)).rows.has(name) { return none }
  }

  @latest(region)
}

// This needs no lock, since a page is replaced whole.
pub fn Site.latest(self, region: Region) -> Page { read_page(@latest_file(region), region) }

// Returns that version of the region whose latest page is `latest`, or none if it's still to come.
pub fn Site.version_of(self, latest: Page, version: Version) -> Page? {
  claim if succeeds and result is some(page) {
    page.region == latest.region and page.version == version
  }

  if version > latest.version { return none }
  if version == latest.version { return latest }
  page = read_page(@version_file(latest.region, version), latest.region)
  if page.version != version {
    fail Damaged {
      message: "version {page.version} of {page.region.title()} is filed as {version}",
    }
  }

  page
}

// Returns the child's page that a parent's row came from, however far the child has moved on.
pub fn Site.named_page(self, child: Region, row: Row, candidates: [Name]) -> Page {
  claim if succeeds {
    result.region == child
      and result.version == row.version
      and result.total == row.tally
      and result.candidates == candidates
  }

  if @version_of(@latest(child), row.version) is some(page)
      and page.total == row.tally
      and page.candidates == candidates {
    return page
  }

  fail Damaged {
    message: "{child.title()} has no version {row.version} that matches its parent's row",
  }
}

// Returns the region's latest total. A parent may only name a version that a power cut can't take
// back, and this one's writer may not have synced it yet, or may have been killed first.
pub fn Site.durable_row(self, region: Region) -> Row {
  claim if succeeds {
    last Site.latest returned page
      and page.region == region
      and result.version == page.version
      and result.tally == page.total
  }

  // A sync before the read could miss a version that came in between.
  claim if succeeds {
    after Site.latest returned _ { io.sync(@folder_of(region)) returned _ }
  }

  row = @latest(region).row()
  @make_durable(region)
  row
}

pub fn Site.make_durable(self, region: Region) {
  claim if succeeds { io.sync(@folder_of(region)) returned _ }

  io.sync(@folder_of(region))
}

// The right to publish a region's next version. `page` stays its latest for as long as this is
// held.
pub unique type Turn { pub readonly page: Page, site: Site, lock: io.Lock }

// Waits for an flock on the region's folder, which the kernel releases if its holder dies.
pub fn Site.take_turn(self, region: Region) -> Turn {
  // The page is only read once nobody else can replace it, however long that takes.
  claim before Site.latest(_, _) { io.lock(@lock_of(region), forever, false) returned _ }
  claim if succeeds {
    last Site.latest returned page and identical(result.page, page)
  }

  claim if succeeds {
    result.page.region == region and result.page.has_next_version()
  }

  lock = io.lock(@lock_of(region))
  page = @latest(region)
  if not page.has_next_version() {
    fail Damaged { message: "{region.title()} has run out of versions" }
  }

  Turn { page, site: self, lock }
}

pub fn Turn.publish(take self, next: Page) {
  proved require follows(@page, next)
  claim if succeeds {
    io.save(@site.latest_file(@page.region), json.encode(next), true) returned _
  }

  // The old page is put away first, so a version that has been named can always be read.
  claim before io.save(file, _, _) {
    file == @site.version_file(@page.region, @page.version)
      or io.save(
        @site.version_file(@page.region, @page.version),
        json.encode(@page),
        true,
      ) returned _
  }

  io.save(@site.version_file(@page.region, @page.version), json.encode(@page))
  io.save(@site.latest_file(@page.region), json.encode(next))
  @site.mark_waiting(@page.region)
}

// A mark only lets another importer do the work sooner. Whoever left it still climbs to the parent,
// so it needn't be durable, and nothing is lost if the importer that takes it dies.
fn Site.mark_waiting(self, region: Region) {
  (parent, name) = region.parent_and_name() else return
  folder = @waiting_folder(parent)
  mark: Path = "{folder}/{name}"
  _ = io.open_to_write(mark, durable: false) catch io.Error { reason: :missing, .. } {
    io.make_folders(folder, durable: false)
    io.open_to_write(mark, durable: false)
  }
}

// Removes the marks of the children that are waiting, and returns their names. Read their pages
// after this, so that a version that comes in between leaves a new mark.
pub fn Turn.take_waiting(self) -> List<Name> {
  folder = @site.waiting_folder(@page.region)
  marks = io.list_names(folder) catch io.Error { reason: :missing, .. } { return [] }
  names = marks.filter_map(name => Name.of(name)).filter(name => @page.rows.has(name))
  for name in names { io.remove("{folder}/{name}", durable: false) }
  names
}

fn read_page(file: Path, region: Region) -> Page {
  page = json.decode_saved<Page>(io.read(file)) catch json.Error(e) {
    fail Damaged { message: "a page of {region.title()} is damaged: {e}" }
  }

  if page.region != region {
    fail Damaged { message: "a page of {page.region.title()} is filed under {region.title()}" }
  }

  page
}

fn Site.latest_file(self, region: Region) -> Path { "{@folder_of(region)}/page.json" }

fn Site.version_file(self, region: Region, version: Version) -> Path {
  "{@folder_of(region)}/version-{version}.json"
}

// With the slash, a missing folder is a failure, and isn't made as a file.
fn Site.lock_of(self, region: Region) -> Path { "{@folder_of(region)}/" }

fn Site.waiting_folder(self, region: Region) -> Path { "{@folder_of(region)}/waiting" }

fn Site.folder_of(self, region: Region) -> Path { folder_below(@tree(), region) }

fn Site.tree(self) -> Path { "{@folder}/nation" }

fn folder_below(tree: Path, region: Region) -> Path {
  var folder = copy tree
  for name in region.names { folder = "{folder}/regions/{name}" }
  folder
}

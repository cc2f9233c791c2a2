// Opens a site, and reads and changes its pages.
import io
import json
import ./failures { Damaged, Refused }
import ./layout { folder_of, latest_file, tree_name, version_file, waiting_folder }
import ./pages { Page, Row, Version, follows }
import ./regions { Name, Region }

// Both folders are held open, so it stays the same site whatever is moved, or put at its path.
pub type Site { pub readonly top: io.Folder, tree: io.Folder }

// These return the site that `init` made in that folder.
pub fn Site.open_to_read(path: Path) -> Site { open(() => io.Folder.open_to_read(path)) }
pub fn Site.open_to_edit(path: Path) -> Site { open(() => io.Folder.open_to_edit(path)) }

fn open(open_top: fn() -> io.Folder fails io.Error) -> Site {
  no_election = Refused { message: "the site has no election" }
  top = open_top() catch io.Error { reason: :missing | :not_folder, .. } { fail no_election }
  tree = top.subfolder(tree_name) catch io.Error { reason: :missing, .. } { fail no_election }
  Site { top, tree }
}

// The journal is beside the tree, so it's another election's if the tree has been replaced.
pub fn Site.check_in_place(self) {
  if @top.stat(tree_name) is some(found)
      and @tree.stat() is some(held)
      and found.is_same_file(held) {
    return
  }

  fail Damaged { message: "the site's election has been moved or replaced" }
}

// Returns none if the map has no such region.
pub fn Site.find(self, region: Region) -> Page? {
  // A folder may have been lost, so only the parent's page can say that there never was one.
  if not @tree.exists(folder_of(region)) and region.parent_and_name() is some((parent, name)) {
    if not (try @find(parent)).rows.has(name) { return none }
  }

  @latest(region)
}

// This needs no lock, since a page is replaced whole. A version is only kept once it has been the
// latest, so a page that's behind one has been put back.
pub fn Site.latest(self, region: Region) -> Page {
  page = @read_page(latest_file(region), region)
  if not page.has_next_version() { return page }
  next = page.version + 1

  // Importers may have moved on since the first read, so only a second one can tell.
  if @tree.exists(version_file(region, next))
      and @read_page(latest_file(region), region).version < next {
    fail Damaged {
      message: "the page of {region.title()} has gone back to version {page.version}, "
        + "since version {next} is kept",
    }
  }

  page
}

// Whether a latest page is among the old versions already, as after a publisher's death. Fails if
// another page is kept under its number.
pub fn Site.is_kept(self, latest: Page) -> Bool {
  file = version_file(latest.region, latest.version)
  if not @tree.exists(file) { return false }
  if @read_page(file, latest.region) == latest { return true }
  fail Damaged {
    message: "the page of {latest.region.title()} isn't the version {latest.version} that's kept",
  }
}

// Returns that version of the region whose latest page is `latest`, or none if it's still to come.
pub fn Site.version_of(self, latest: Page, version: Version) -> Page? {
  claim if succeeds and result is some(page) {
    page.region == latest.region and page.version == version
  }

  if version > latest.version { return none }
  if version == latest.version { return latest }
  page = @read_page(version_file(latest.region, version), latest.region)
  if page.version != version {
    fail Damaged {
      message: "version {page.version} of {page.region.title()} is filed as {version}",
    }
  }

  page
}

// A child's page that its parent's row came from, and its latest, however far that has moved on.
pub data Child { named: Page, latest: Page }

// Steps down from a page to one of its rows. Fails if the child has no version that matches it.
pub fn Site.child(self, parent: Page, name: Name) -> Child {
  require parent.rows.has(name)
  claim if succeeds {
    result.named.region == parent.region.child(name)
      and result.named.candidates == parent.candidates
      and parent.rows.get(name) is some(row)
      and result.named.version == row.version
      and result.named.total == row.tally
  }

  region = parent.region.child(name)
  row = parent.rows[name]
  latest = @latest(region)
  if @version_of(latest, row.version) is some(named)
      and named.total == row.tally
      and named.candidates == parent.candidates {
    return Child { named, latest }
  }

  fail Damaged {
    message: "{region.title()} has no version {row.version} that matches its parent's row",
  }
}

// Returns the region's latest total. A parent may only name a version that a power cut can't take
// back, and this one's writer may not have synced it yet, or may have been killed first.
pub fn Site.durable_row(self, region: Region) -> Row {
  claim if succeeds {
    last Site.latest returned page
      and page.region == region
      and result.version == page.version
      and result.tally == page.total
  }

  // A sync before the read could miss a version that came in between.
  claim if succeeds {
    after Site.latest returned _ { io.Folder.sync(@tree, folder_of(region)) returned _ }
  }

  row = @latest(region).row()
  @make_durable(region)
  row
}

pub fn Site.make_durable(self, region: Region) {
  claim if succeeds { io.Folder.sync(@tree, folder_of(region)) returned _ }

  @tree.sync(folder_of(region))
}

// The right to publish a region's next version. `page` stays its latest for as long as this is
// held.
pub unique type Turn { pub readonly page: Page, site: read Site, lock: io.Lock }

pub fn Site.take_turn(self, region: Region) -> Turn {
  // The page is only read once nobody else can replace it, however long that takes.
  claim before Site.latest(_, _) { Site.lock(_, region) returned _ }
  claim if succeeds {
    last Site.latest returned page and identical(result.page, page)
  }

  claim if succeeds {
    result.page.region == region and result.page.has_next_version()
  }

  lock = @lock(region)
  page = @latest(region)
  if not page.has_next_version() {
    fail Damaged { message: "{region.title()} has run out of versions" }
  }

  Turn { page, site: self, lock }
}

// Waits for an flock on the region's folder, which the kernel releases if its holder dies.
fn Site.lock(self, region: Region) -> io.Lock {
  claim if succeeds {
    any io.Folder.lock(folder, wait, is_shared) returned _ {
      wait == forever
        and not is_shared
        and if region.names.is_empty() {
          identical(folder, @tree)
        } else {
          io.Folder.subfolder(@tree, folder_of(region)) returned folder
        }
    }
  }

  if region.names.is_empty() { @tree.lock() } else { @tree.subfolder(folder_of(region)).lock() }
}

pub fn Turn.publish(take self, next: Page) {
  proved require follows(@page, next)
  claim if succeeds {
    io.Folder.save(@site.tree, latest_file(@page.region), json.encode(next), _, true) returned _
  }

  // Only the latest page is ever replaced, so a version that's kept stays as it is.
  claim before io.Folder.save(_, file, _, _, _) { file == latest_file(@page.region) }
  claim never uses files except [
    files.read,
    io.Folder.save,
    io.Folder.save_new,
    io.Folder.sync,
    Site.mark_waiting,
  ]

  // The old page is put away first, so a version that has been named can always be read.
  claim before io.Folder.save(_, _, _, _, _) {
    any Site.is_kept(_, kept) returned true { identical(kept, @page) }
      or io.Folder.save_new(
        @site.tree,
        version_file(@page.region, @page.version),
        json.encode(@page),
        _,
        true,
      ) returned _
  }

  // Its own publisher may have been killed before syncing it. If a power cut then took it back and
  // left its copy, the page before it would seem to have been put back.
  claim before io.Folder.save_new(_, _, _, _, _) {
    io.Folder.sync(@site.tree, folder_of(@page.region)) returned _
  }

  @site.tree.sync(folder_of(@page.region))
  if not @site.is_kept(@page) {
    @site.tree.save_new(version_file(@page.region, @page.version), json.encode(@page))
  }

  @site.tree.save(latest_file(@page.region), json.encode(next))
  @site.mark_waiting(@page.region)
}

// A mark only lets another importer do the work sooner. Whoever left it still climbs to the parent,
// so it needn't be durable, and nothing is lost if the importer that takes it dies.
fn Site.mark_waiting(self, region: Region) {
  (parent, name) = region.parent_and_name() else return
  folder = waiting_folder(parent)
  mark = "{folder}/{name}"
  _ = @tree.open_to_write(mark, durable: false) catch io.Error { reason: :missing, .. } {
    @tree.make_folders(folder, durable: false)
    @tree.open_to_write(mark, durable: false)
  }
}

// Removes the marks of the children that are waiting, and returns their names. Read their pages
// after this, so that a version that comes in between leaves a new mark.
pub fn Turn.take_waiting(self) -> List<Name> {
  folder = waiting_folder(@page.region)
  marks = @site.tree.list_names(folder) catch io.Error { reason: :missing, .. } { return [] }
  names = marks.filter_map(name => Name.of(name)).filter(name => @page.rows.has(name))
  for name in names { @site.tree.remove("{folder}/{name}", durable: false) }
  names
}

fn Site.read_page(self, file: Str, region: Region) -> Page {
  page = json.decode_saved<Page>(@tree.read(file)) catch json.Error(e) {
    fail Damaged { message: "a page of {region.title()} is damaged: {e}" }
  }

  if page.region != region {
    fail Damaged { message: "a page of {page.region.title()} is filed under {region.title()}" }
  }

  page
}

// Replaces a region's page under its lock, tells its parent, and makes it durable.
import io
import json
import ./failures { Damaged }
import ./layout { folder_of, latest_file, version_file, waiting_folder }
import ./pages { Page, Row, follows }
import ./regions { Name, Region }
import ./sites { Site }

// The right to publish a region's next version. `page` stays its latest for as long as this is
// held.
pub unique type Turn { pub readonly page: Page, site: read Site, lock: io.Lock }

pub fn take_turn(site: Site, region: Region) -> Turn {
  // The page is only read once nobody else can replace it, however long that takes.
  claim before Site.latest(_, _) { lock_region(_, region) returned _ }
  claim if succeeds {
    last Site.latest returned page and identical(result.page, page)
  }

  claim if succeeds {
    result.page.region == region and result.page.has_next_version()
  }

  lock = lock_region(site, region)
  page = site.latest(region)
  if not page.has_next_version() {
    fail Damaged { message: "{region.title()} has run out of versions" }
  }

  Turn { page, site, lock }
}

// Waits for an flock on the region's folder, which the kernel releases if its holder dies.
fn lock_region(site: Site, region: Region) -> io.Lock {
  claim if succeeds {
    any io.Folder.lock(folder, wait, is_shared) returned _ {
      wait == forever
        and not is_shared
        and if region.names.is_empty() {
          identical(folder, site.tree)
        } else {
          io.Folder.subfolder(site.tree, folder_of(region)) returned folder
        }
    }
  }

  // The nation's folder is the one that's open already, and `subfolder` refuses its empty path.
  if region.names.is_empty() {
    site.tree.lock()
  } else {
    site.tree.subfolder(folder_of(region)).lock()
  }
}

pub fn Turn.publish(take self, next: Page) {
  proved require follows(@page, next)
  claim if succeeds {
    io.Folder.save(@site.tree, latest_file(@page.region), json.encode(next), _, true) returned _
  }

  // Only the latest page is ever replaced, so a version that's kept stays as it is.
  claim before io.Folder.save(_, file, _, _, _) { file == latest_file(@page.region) }
  claim never uses files except [
    files.read,
    io.Folder.save,
    io.Folder.save_new,
    io.Folder.sync,
    mark_waiting,
  ]

  // The old page is put away first, so a version that has been named can always be read.
  claim before io.Folder.save(_, _, _, _, _) {
    any Site.check_kept_copy(_, kept) returned _ { identical(kept, @page) }
      or io.Folder.save_new(
        @site.tree,
        version_file(@page.region, @page.version),
        json.encode(@page),
        _,
        true,
      ) returned _
  }

  // Its own publisher may have been killed before syncing it. If a power cut then took it back and
  // left its copy, the page before it would seem to have been put back.
  claim before io.Folder.save_new(_, _, _, _, _) {
    io.Folder.sync(@site.tree, folder_of(@page.region)) returned _
  }

  make_durable(@site, @page.region)
  if @site.is_kept(@page.region, @page.version) {
    @site.check_kept_copy(@page)
  } else {
    @site.tree.save_new(version_file(@page.region, @page.version), json.encode(@page))
  }

  @site.tree.save(latest_file(@page.region), json.encode(next))
  mark_waiting(@site, @page.region)
}

// A mark only lets another importer do the work sooner. Whoever left it still climbs to the parent,
// so it needn't be durable, and nothing is lost if the importer that takes it dies.
fn mark_waiting(site: Site, region: Region) {
  (parent, name) = region.parent_and_name() else return
  folder = waiting_folder(parent)
  mark = "{folder}/{name}"
  _ = site.tree.open_to_write(mark, durable: false) catch io.Error { reason: :missing, .. } {
    site.tree.make_folders(folder, durable: false)
    site.tree.open_to_write(mark, durable: false)
  }
}

// Removes the marks of the children that are waiting, and returns their names. Read their pages
// after this, so that a version that comes in between leaves a new mark.
pub fn Turn.take_waiting(self) -> List<Name> {
  folder = waiting_folder(@page.region)
  marks = @site.tree.list_names(folder) catch io.Error { reason: :missing, .. } { return [] }
  names = marks.filter_map(name => Name.of(name)).filter(name => @page.rows.has(name))
  for name in names { @site.tree.remove("{folder}/{name}", durable: false) }
  names
}

pub fn make_durable(site: Site, region: Region) {
  claim if succeeds { io.Folder.sync(site.tree, folder_of(region)) returned _ }

  site.tree.sync(folder_of(region))
}

// Returns the region's latest total. A parent may only name a version that a power cut can't take
// back, and this one's writer may not have synced it yet, or may have been killed first.
pub fn durable_row(site: Site, region: Region) -> Row {
  claim if succeeds {
    last Site.latest returned page
      and page.region == region
      and result.version == page.version
      and result.tally == page.total
  }

  // A sync before the read could miss a version that came in between.
  claim if succeeds {
    after Site.latest returned _ { io.Folder.sync(site.tree, folder_of(region)) returned _ }
  }

  row = site.latest(region).row()
  make_durable(site, region)
  row
}

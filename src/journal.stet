// Lets anyone finish the change of an importer that died.
//
// SITE/journal has a numbered folder, or slot, for each importer that runs at once. An importer
// locks a slot and saves its changes there before it applies any, and removes them once they're in
// the nation's page. So changes in a slot that nobody has locked were abandoned. Slots are reused
// and never removed, so nobody can lock one that's about to vanish.
import io
import json { Json }
import ./changes { Change }
import ./climbs
import ./failures { Damaged }
import ./reports { Outcome }
import ./sites { Site }

data Saved { changes: List<Change> }

Saved is Json { is_saved = true }

// A slot that this process has locked. Its folder is held open, like the site's.
type LockedSlot { folder: io.Folder, lock: io.Lock }

// Changes that are durable in such a slot.
pub unique type Entry { pub readonly changes: List<Change>, site: read Site, slot: LockedSlot }

const journal_folder = "journal"
const entry_file = "changes.json"

pub fn record(site: Site, changes: [Change]) -> Entry {
  claim if succeeds { result.changes == changes }

  // All of the changes are saved durably, in the slot that the entry has locked.
  claim if succeeds {
    io.Folder.save(
      result.slot.folder,
      entry_file,
      json.encode(Saved { changes }),
      _,
      true,
    ) returned _
  }

  // A dead importer's entry is never written over.
  claim before io.Folder.save(folder, _, _, _, _) {
    any lock_if_free(_, _) returned some(slot) { identical(folder, slot.folder) }
  }

  // The election may have been replaced since these changes were checked against it. They mustn't
  // enter the new one's journal even briefly, since a death would leave them there.
  site.check_in_place()
  slot = save_in_free_slot(site.top, json.encode(Saved { changes }))

  // From now on `init` refuses the folder, but it may have started a new election just before.
  site.check_in_place() catch Damaged(e) {
    slot.folder.remove(entry_file)
    fail e
  }

  Entry { changes, site, slot }
}

// Saves the entry durably in the first slot that's free, which may be a new one.
fn save_in_free_slot(top: io.Folder, entry: [u8]) -> LockedSlot {
  // Its sync also keeps the tree's own name, which an init that was killed may not have synced.
  top.make_folders(journal_folder)

  var denials = Denials { earlier_slots: slots(top) }, number = 0
  loop {
    name = "{number}"
    saved = save_if_free(top, name, entry) catch e {
      if e.reason is not :denied or not denials.pass_over(name) { fail e }
      none
    }

    if take saved is some(slot) { return slot }
    number += 1
  }
}

// Another user's slot may be closed to this one, or read-only. So may a new one, if they have just
// made it. But if a second new one is too, the trouble is this user's own.
type Denials { earlier_slots: List<Text>, new_slot_count: Int = 0 }

// Counts a slot that was denied, and returns whether to go on to the next.
fn Denials.pass_over(edit self, name: Str) -> Bool {
  if not @earlier_slots.has(name) { @new_slot_count += 1 }
  @new_slot_count < 2
}

fn save_if_free(top: io.Folder, name: Str, entry: [u8]) -> LockedSlot? {
  slot = try lock_if_free(top, name)
  top.sync(journal_folder)
  slot.folder.save(entry_file, entry)
  slot
}

// Returns none if the slot is in use, or holds changes that were abandoned.
fn lock_if_free(top: io.Folder, name: Str) -> LockedSlot? {
  claim before io.Folder.exists(_, _) { try_lock(_, name, _) returned some(_) }
  claim if succeeds and result is some(slot) {
    io.Folder.exists(slot.folder, entry_file) returned false
  }

  top.make_folders(slot_folder(name), durable: false)
  slot = try try_lock(top, name, wait: 0s)
  if slot.folder.exists(entry_file) { none } else { slot }
}

// `top` is the site's folder, which needn't have an election yet.
pub fn slots(top: io.Folder) -> List<Text> {
  top.list_names(journal_folder) catch io.Error { reason: :missing, .. } { [] }
}

pub fn unfinished_count(top: io.Folder) -> Int {
  slots(top).count(name => is_unfinished(top, name))
}

// Whether the slot holds changes. Their importer may be dead or alive.
fn is_unfinished(top: io.Folder, name: Str) -> Bool {
  top.exists("{slot_folder(name)}/{entry_file}")
}

// Returns none if the slot's changes have been finished, or it's still locked after `wait`.
pub fn adopt(site: Site, name: Str, wait: Duration) -> Entry? {
  // The entry has just what was read from the slot, once nobody else could change that.
  claim before io.Folder.read(folder, file, _) {
    file == entry_file and any try_lock(_, locked, _) returned some(slot) {
      locked == name and identical(folder, slot.folder)
    }
  }

  claim if succeeds and result is some(entry) {
    any try_lock(_, locked, _) returned some(slot) {
      locked == name and identical(slot, entry.slot)
    } and any json.decode_saved<Saved>(_) returned saved { saved.changes == entry.changes }
  }

  if not is_unfinished(site.top, name) { return none }
  slot = try try_lock(site.top, name, wait)
  bytes = slot.folder.read(entry_file) catch io.Error { reason: :missing, .. } { return none }

  // If the election was replaced before that read, the entry may be the new one's. It would then be
  // applied to the old pages, and lost to its own.
  site.check_in_place()
  saved = json.decode_saved<Saved>(bytes) catch e {
    fail Damaged { message: "its entry in the journal is damaged: {e}" }
  }

  // Its importer may have died before this sync. A power cut could then take the entry away after
  // part of it has been applied.
  slot.folder.sync()
  Entry { changes: saved.changes, site, slot }
}

// If this fails, the entry stays for the next importer.
pub fn Entry.carry(self) -> List<Outcome> {
  claim if succeeds { climbs.carry(changes: @changes) returned result }

  climbs.carry(@site, @changes)
}

pub fn Entry.discard(self) { @slot.folder.remove(entry_file) }

fn try_lock(top: io.Folder, name: Str, wait: Duration) -> LockedSlot? {
  folder = top.subfolder(slot_folder(name))
  lock = folder.lock(wait) catch io.Error { reason: :busy, .. } { return none }
  LockedSlot { folder, lock }
}

fn slot_folder(name: Str) -> Text { "{journal_folder}/{name}" }

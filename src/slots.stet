// The journal's slots. `top` is always the site's folder, which needn't have an election yet.
//
// SITE/journal has a numbered folder, or slot, for each importer that runs at once. A slot holds at
// most one entry. Slots are reused and never removed, so nobody can lock one that's about to
// vanish.
import io

// A slot that this process has locked. Its folder is held open, like the site's.
pub type LockedSlot { pub readonly folder: io.Folder, lock: io.Lock }

const journal_folder = "journal"
pub const entry_file = "changes.json"

pub fn names(top: io.Folder) -> List<Text> {
  top.list_names(journal_folder) catch io.Error { reason: :missing, .. } { [] }
}

pub fn unfinished_count(top: io.Folder) -> Int {
  names(top).count(name => is_unfinished(top, name))
}

// Whether the slot holds an entry. Its importer may be dead or alive.
pub fn is_unfinished(top: io.Folder, name: Str) -> Bool {
  top.exists("{slot_folder(name)}/{entry_file}")
}

// Saves the entry durably in the first slot that's free, which may be a new one.
pub fn save_in_free_slot(top: io.Folder, entry: [u8]) -> LockedSlot {
  // Its sync also keeps the tree's own name, which an init that was killed may not have synced.
  top.make_folders(journal_folder)

  var denials = Denials { earlier_slots: names(top) }, number = 0
  loop {
    name = "{number}"
    saved = save_if_free(top, name, entry) catch e {
      if e.reason is not :denied or not denials.pass_over(name) { fail e }
      none
    }

    if take saved is some(slot) { return slot }
    number += 1
  }
}

// Another user's slot may be closed to this one, or read-only. So may a new one, if they have just
// made it. But if a second new one is too, the trouble is this user's own.
type Denials { earlier_slots: List<Text>, new_slot_count: Int = 0 }

// Counts a slot that was denied, and returns whether to go on to the next.
fn Denials.pass_over(edit self, name: Str) -> Bool {
  if not @earlier_slots.has(name) { @new_slot_count += 1 }
  @new_slot_count < 2
}

fn save_if_free(top: io.Folder, name: Str, entry: [u8]) -> LockedSlot? {
  slot = try lock_if_free(top, name)
  top.sync(journal_folder)
  slot.folder.save(entry_file, entry)
  slot
}

// Returns none if the slot is in use, or holds an entry that was abandoned.
fn lock_if_free(top: io.Folder, name: Str) -> LockedSlot? {
  claim before io.Folder.exists(_, _) { try_lock(_, name, _) returned some(_) }
  claim if succeeds and result is some(slot) {
    io.Folder.exists(slot.folder, entry_file) returned false
  }

  top.make_folders(slot_folder(name), durable: false)
  slot = try try_lock(top, name, wait: 0s)
  if slot.folder.exists(entry_file) { none } else { slot }
}

// Returns none if someone else still has the lock after `wait`.
pub fn try_lock(top: io.Folder, name: Str, wait: Duration) -> LockedSlot? {
  folder = top.subfolder(slot_folder(name))
  lock = folder.lock(wait) catch io.Error { reason: :busy, .. } { return none }
  LockedSlot { folder, lock }
}

fn slot_folder(name: Str) -> Text { "{journal_folder}/{name}" }

// Lets anyone finish the change of an importer that died.
//
// SITE/journal has a numbered folder, or slot, for each importer that runs at once. An importer
// locks a slot and saves its changes there before it applies any, and removes them once they're in
// the nation's page. So changes in a slot that nobody has locked were abandoned. Slots are reused
// and never removed, so nobody can lock one that's about to vanish.
import io
import json { Json }
import ./changes { Change }
import ./climbs
import ./failures { Damaged }
import ./reports { Outcome }
import ./sites { Site }

data Saved { changes: List<Change> }

Saved is Json { is_saved = true }

// Changes that are durable in a slot that this process has locked.
pub unique type Entry { pub readonly changes: List<Change>, site: Site, slot: Text, lock: io.Lock }

pub fn record(site: Site, changes: [Change]) -> Entry {
  claim if succeeds { result.changes == changes }

  // All of the changes are saved durably, in the slot that the entry has locked.
  claim if succeeds {
    io.save(entry_file(site, result.slot), json.encode(Saved { changes }), true) returned _
  }

  // A dead importer's entry is never written over.
  claim before io.save(file, _, _) {
    any lock_if_free(_, slot) returned some(_) { file == entry_file(site, slot) }
  }

  // Its sync also keeps the tree's own name, which an init that was killed may not have synced.
  io.make_folders(journal_folder(site))

  earlier_slots = slots(site)
  var number = 0
  loop {
    slot = "{number}"
    number += 1

    // Another user's slot may be closed to this one. If a new one is too, so would the next be.
    free = lock_if_free(site, slot) catch e {
      if e.reason is :denied and earlier_slots.has(slot) { continue }
      fail e
    }

    lock = take free else continue
    io.sync(journal_folder(site))
    io.save(entry_file(site, slot), json.encode(Saved { changes }))
    return Entry { changes, site, slot, lock }
  }
}

// Returns none if the slot is in use, or holds changes that were abandoned.
fn lock_if_free(site: Site, slot: Str) -> io.Lock? {
  claim before io.exists(_) { try_lock(_, slot, _) returned some(_) }
  claim if succeeds and result is not none { io.exists(entry_file(site, slot)) returned false }

  io.make_folders(slot_folder(site, slot), durable: false)
  lock = try try_lock(site, slot, wait: 0s)
  if is_unfinished(site, slot) { none } else { lock }
}

pub fn slots(site: Site) -> List<Text> {
  io.list_names(journal_folder(site)) catch io.Error { reason: :missing, .. } { [] }
}

pub fn unfinished_count(site: Site) -> Int { slots(site).count(slot => is_unfinished(site, slot)) }

// Whether the slot holds changes. Their importer may be dead or alive.
fn is_unfinished(site: Site, slot: Str) -> Bool { io.exists(entry_file(site, slot)) }

// Returns none if the slot's changes have been finished, or it's still locked after `wait`.
pub fn adopt(site: Site, slot: Str, wait: Duration) -> Entry? {
  // The entry has just what was read from the slot, once nobody else could change that.
  claim before io.read(file, _) {
    file == entry_file(site, slot) and try_lock(_, slot, _) returned some(_)
  }

  claim if succeeds and result is some(entry) {
    entry.slot == slot
      and any json.decode_saved<Saved>(_) returned saved { saved.changes == entry.changes }
  }

  if not is_unfinished(site, slot) { return none }
  lock = try try_lock(site, slot, wait)
  bytes = io.read(entry_file(site, slot)) catch io.Error { reason: :missing, .. } { return none }
  saved = json.decode_saved<Saved>(bytes) catch e {
    fail Damaged { message: "its entry in the journal is damaged: {e}" }
  }

  // Its importer may have died before this sync. A power cut could then take the entry away after
  // part of it has been applied.
  io.sync(slot_folder(site, slot))
  Entry { changes: saved.changes, site, slot, lock }
}

// If this fails, the entry stays for the next importer.
pub fn Entry.carry(self) -> List<Outcome> {
  claim if succeeds { climbs.carry(changes: @changes) returned result }

  climbs.carry(@site, @changes)
}

pub fn Entry.discard(self) { io.remove(entry_file(@site, @slot)) }

fn try_lock(site: Site, slot: Str, wait: Duration) -> io.Lock? {
  io.lock("{slot_folder(site, slot)}/", wait) catch io.Error { reason: :busy, .. } { none }
}

fn journal_folder(site: Site) -> Path { "{site.folder}/journal" }
fn slot_folder(site: Site, slot: Str) -> Path { "{journal_folder(site)}/{slot}" }
fn entry_file(site: Site, slot: Str) -> Path { "{slot_folder(site, slot)}/changes.json" }

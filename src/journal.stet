// Lets anyone finish the change of an importer that died.
//
// An importer locks a slot and saves its changes there before it applies any, and removes them once
// they're in the nation's page. So changes in a slot that nobody has locked were abandoned.
import io
import json { Json }
import ./changes { Change }
import ./climbs
import ./failures { Damaged }
import ./reports { Outcome }
import ./sites { Site }
import ./slots { LockedSlot, entry_file }

data Saved { changes: List<Change> }

Saved is Json { is_saved = true }

// Changes that are durable in a slot that this process has locked.
pub unique type Entry { pub readonly changes: List<Change>, site: read Site, slot: LockedSlot }

pub fn record(site: Site, changes: [Change]) -> Entry {
  claim if succeeds { result.changes == changes }

  // All of the changes are saved durably, in the slot that the entry has locked.
  claim if succeeds {
    io.Folder.save(
      result.slot.folder,
      entry_file,
      json.encode(Saved { changes }),
      _,
      true,
    ) returned _
  }

  // A dead importer's entry is never written over.
  claim before io.Folder.save(folder, _, _, _, _) {
    any slots.lock_if_free(_, _) returned some(slot) { identical(folder, slot.folder) }
  }

  // The election may have been replaced since these changes were checked against it. They mustn't
  // enter the new one's journal even briefly, since a death would leave them there.
  site.check_in_place()
  slot = slots.save_in_free_slot(site.top, json.encode(Saved { changes }))

  // From now on `init` refuses the folder, but it may have started a new election just before.
  site.check_in_place() catch Damaged(e) {
    slot.folder.remove(entry_file)
    fail e
  }

  Entry { changes, site, slot }
}

// Returns none if the slot's changes have been finished, or it's still locked after `wait`.
pub fn adopt(site: Site, name: Str, wait: Duration) -> Entry? {
  // The entry has just what was read from the slot, once nobody else could change that.
  claim before io.Folder.read(folder, file, _) {
    file == entry_file and any slots.try_lock(_, locked, _) returned some(slot) {
      locked == name and identical(folder, slot.folder)
    }
  }

  claim if succeeds and result is some(entry) {
    any slots.try_lock(_, locked, _) returned some(slot) {
      locked == name and identical(slot, entry.slot)
    } and any json.decode_saved<Saved>(_) returned saved { saved.changes == entry.changes }
  }

  if not slots.is_unfinished(site.top, name) { return none }
  slot = try slots.try_lock(site.top, name, wait)
  bytes = slot.folder.read(entry_file) catch io.Error { reason: :missing, .. } { return none }

  // If the election was replaced before that read, the entry may be the new one's. It would then be
  // applied to the old pages, and lost to its own.
  site.check_in_place()
  saved = json.decode_saved<Saved>(bytes) catch e {
    fail Damaged { message: "its entry in the journal is damaged: {e}" }
  }

  // Its importer may have died before this sync. A power cut could then take the entry away after
  // part of it has been applied.
  slot.folder.sync()
  Entry { changes: saved.changes, site, slot }
}

// If this fails, the entry stays for the next importer.
pub fn Entry.carry(self) -> List<Outcome> {
  claim if succeeds { climbs.carry(changes: @changes) returned result }

  climbs.carry(@site, @changes)
}

pub fn Entry.discard(self) { @slot.folder.remove(entry_file) }

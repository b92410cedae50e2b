// The file that lets a stopped run go on, without calling anyone again or promising a box twice.
import bytes { Bytes }
import error
import sha256
import ./day { Day }
import ./held_folder { HeldFolder }
import ./ledger { Ledger }
import ./lists { Sheet }
import ./schedule { Lead }
import ./storm { DayTime }

// Progress refers to clients and vans by position, so it only fits the inputs that it was made
// from.
pub data Origin { storm_hash: [u8; 32], roster_hash: [u8; 32], is_rehearsal: Bool }

pub data Progress {
  origin: Origin,
  saved_at: DayTime,
  ledger: Ledger,
  leads: List<List<Lead>>,
  vans_listed: Size,  // how many vans' lists are known to have been saved
}

Progress is Bytes { is_saved = true }

const file_name = "progress.bin"
const checksum_size = 32

pub fn Origin.new(storm_text: Str, roster_text: Str, is_rehearsal: Bool) -> Origin {
  Origin {
    storm_hash: sha256.sha256(storm_text),
    roster_hash: sha256.sha256(roster_text),
    is_rehearsal,
  }
}

pub fn Origin.check_same(self, other: Origin) {
  if @is_rehearsal != other.is_rehearsal {
    fail error.other("a rehearsal and a real day can't share a folder")
  }

  if self != other {
    fail error.other("it was made from another storm.json or clients.csv")
  }
}

pub fn Progress.of(today: Day, origin: Origin, now: DayTime, vans_listed: Size) -> Progress {
  Progress {
    origin,
    saved_at: now,
    ledger: today.ledger_if_cut_off(),
    leads: today.schedule.leads,
    vans_listed,
  }
}

pub fn Progress.save(self, folder: HeldFolder) {
  body = bytes.encode(self)
  folder.save(file_name, concat([sha256.sha256(body), body]))
}

fn decode(saved: [u8]) -> Progress? {
  body = try saved.slice(checksum_size, saved.size)
  if sha256.sha256(body)[..] != saved[..checksum_size] { return none }
  bytes.try_decode<Progress>(body)
}

// Returns none if no run has used the folder.
pub fn load(folder: HeldFolder, origin: Origin) -> Progress? {
  saved = folder.read(file_name) else {
    names = folder.file_names().filter(name => lists.is_file_name(name))
    if names.is_empty() { return none }
    fail error.other("it has lists, but no progress.bin: {names.join(", ")}")
  }

  var found = decode(saved) else fail error.other("its progress.bin is damaged")
  found.origin.check_same(origin)

  // If the run stopped before a van's list was saved, no driver knows of those boxes, and the van
  // may have left by now.
  while found.ledger.vans_loaded > found.vans_listed
      and not folder.has_file(Sheet.van(found.ledger.vans_loaded - 1).file_name()) {
    found.ledger.unload_last_van()
  }

  found
}

// Fails if a van has a list that didn't come from the progress that `today` goes on from, since a
// driver may have been given those boxes.
pub fn check_van_lists(folder: HeldFolder, today: Day, vans_listed: Size, saved_at: DayTime) {
  var unknown = List<Text>()
  for van in vans_listed..today.storm.vans.size {
    sheet = Sheet.van(van)
    if not folder.has_file(sheet.file_name()) { continue }

    // A crash can come after a list is saved, and before that's recorded.
    is_known = van < today.ledger.vans_loaded
      and folder.read(sheet.file_name()) == lists.text(sheet, today, saved_at).into_bytes()
    if not is_known { unknown.push(sheet.file_name()) }
  }

  if not unknown.is_empty() {
    fail error.other("its progress.bin doesn't know of {unknown.join(", ")}")
  }
}

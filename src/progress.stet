// The file that lets a stopped run go on, without calling anyone again or promising a box twice.
import bytes { Bytes }
import error
import sha256
import ./day { Day }
import ./held_folder { HeldFolder }
import ./ledger { Ledger }
import ./schedule { Lead }
import ./storm { DayTime }

// Progress refers to clients and vans by position, so it only fits the inputs that it was made
// from.
pub data Origin { storm_hash: [u8; 32], roster_hash: [u8; 32], is_rehearsal: Bool }

pub data Progress {
  origin: Origin,
  saved_at: DayTime,
  ledger: Ledger,
  leads: List<List<Lead>>,
  vans_listed: Size,  // how many vans' lists are known to have been saved
}

Progress is Bytes { is_saved = true }

const file_name = "progress.bin"
const checksum_size = 32

pub fn Origin.new(storm_text: Str, roster_text: Str, is_rehearsal: Bool) -> Origin {
  Origin {
    storm_hash: sha256.sha256(storm_text),
    roster_hash: sha256.sha256(roster_text),
    is_rehearsal,
  }
}

pub fn Origin.check_same(self, other: Origin) {
  if @is_rehearsal != other.is_rehearsal {
    fail error.other("a rehearsal and a real day can't share a folder")
  }

  if self != other {
    fail error.other("it was made from another storm.json or clients.csv")
  }
}

pub fn Progress.of(today: Day, origin: Origin, now: DayTime, vans_listed: Size) -> Progress {
  Progress {
    origin,
    saved_at: now,
    ledger: today.ledger_if_cut_off(),
    leads: today.schedule.leads,
    vans_listed,
  }
}

pub fn Progress.save(self, folder: HeldFolder) {
  body = bytes.encode(self)
  folder.save(file_name, concat([sha256.sha256(body), body]))
}

fn decode(saved: [u8]) -> Progress? {
  body = try saved.slice(checksum_size, saved.size)
  if sha256.sha256(body)[..] != saved[..checksum_size] { return none }
  bytes.try_decode<Progress>(body)
}

// Returns none if the folder has no such file.
pub fn read(folder: HeldFolder) -> Progress? {
  saved = try folder.read(file_name)
  some(decode(saved) else fail error.other("its progress.bin is damaged"))
}

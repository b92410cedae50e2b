// A day's output folder: how a command locks it and goes on from what's there, and the order in
// which its files are saved.
import error
import io
import ./day { Day }
import ./day_clock { DayClock }
import ./held_folder { HeldFolder, lock_patience, pause_before }
import ./inbox
import ./lists { Sheet }
import ./progress { Origin, Progress }
import ./storm { DayTime }

// Only `open` makes one, so nothing is saved in a folder that hasn't been checked.
pub type DayFolder {
  pub readonly held: HeldFolder,
  pub readonly origin: Origin,
  pub readonly resumed_at: DayTime,  // an earlier command's last save, or else when the calls start
  vans_listed: Size,                 // how many vans' lists are known to have been saved
}

// Locks the output folder, making it if need be. Returns none if a run has it.
pub fn lock(output: Path) -> HeldFolder? {
  io.make_folders(output)
  deadline = Clock.monotonic() + lock_patience
  loop {
    if HeldFolder.try_lock(output) is some(held) { return held }
    if inbox.is_run_going(output) or not pause_before(deadline) { return none }
  }
}

// Brings a fresh `today` up to what's saved in the folder, and fails if the folder can't be used.
// It changes no file.
pub fn open(take held: HeldFolder, origin: Origin, edit today: Day) -> DayFolder {
  var saved = progress.read(held) else {
    check_has_no_lists(held)
    return DayFolder { held, origin, resumed_at: today.storm.calls_open(), vans_listed: 0 }
  }

  saved.origin.check_same(origin)
  take_back_unlisted_vans(held, edit saved)
  if not today.resume(saved.ledger, saved.leads) {
    fail error.other("its progress.bin doesn't fit this day")
  }

  check_van_lists(held, today, saved.vans_listed, saved.saved_at)
  DayFolder { held, origin, resumed_at: saved.saved_at, vans_listed: today.ledger.vans_loaded }
}

fn check_has_no_lists(held: HeldFolder) {
  names = held.file_names().filter(name => lists.is_file_name(name))
  if not names.is_empty() {
    fail error.other("it has lists, but no progress.bin: {names.join(", ")}")
  }
}

// If the run stopped before a van's list was saved, no driver knows of those boxes, and the van may
// have left by now.
fn take_back_unlisted_vans(held: HeldFolder, edit saved: Progress) {
  while saved.ledger.vans_loaded > saved.vans_listed
      and not held.has_file(Sheet.van(saved.ledger.vans_loaded - 1).file_name()) {
    saved.ledger.unload_last_van()
  }
}

// Fails if a van has a list that didn't come from the progress that `today` goes on from, since a
// driver may have been given those boxes.
fn check_van_lists(held: HeldFolder, today: Day, vans_listed: Size, saved_at: DayTime) {
  var unknown = List<Text>()
  for van in vans_listed..today.storm.vans.size {
    sheet = Sheet.van(van)
    if not held.has_file(sheet.file_name()) { continue }

    // A crash can come after a list is saved, and before that's recorded.
    is_known = van < today.ledger.vans_loaded
      and held.read(sheet.file_name()) == lists.text(sheet, today, saved_at).into_bytes()
    if not is_known { unknown.push(sheet.file_name()) }
  }

  if not unknown.is_empty() {
    fail error.other("its progress.bin doesn't know of {unknown.join(", ")}")
  }
}

// Saves the progress and every list. The progress goes first, so that a restart never contradicts a
// list that someone may have read. `on_van_listed` is told of each van once its list is safe, and
// of whether that list is new.
pub fn DayFolder.save(edit self, today: Day, clock: DayClock, on_van_listed: fn(Size, Bool)) {
  now = clock.now()
  Progress.of(today, @origin, now, @vans_listed).save(@held)
  for sheet in lists.sheets(today.ledger) {
    text = lists.text(sheet, today, clock.now())  // A van may have been missed during this save.
    if sheet is :confirmed { @list_leavers_for_follow_up(text, today, clock) }
    @save_if_different(sheet, text)

    :van(van) = sheet else continue
    is_new = van == @vans_listed
    if is_new {
      // Once this is recorded, the van keeps its boxes even if its list is taken away.
      @vans_listed += 1
      Progress.of(today, @origin, now, @vans_listed).save(@held)
    }

    on_van_listed(van, is_new)
  }
}

// Someone who is no longer confirmed stays on that list until they're on the follow-up list, so
// that everyone is listed even after a crash.
fn DayFolder.list_leavers_for_follow_up(self, confirmed: Str, today: Day, clock: DayClock) {
  earlier = @held.read(Sheet.confirmed.file_name()) else return
  both = lists.with_leavers(confirmed, earlier.utf8_lossy()) else return
  @save_if_different(:confirmed, both)
  @save_if_different(:follow_ups, lists.text(:follow_ups, today, clock.now()))
}

// Anyone may have changed the file since we wrote it, so only its bytes can show that it's right.
fn DayFolder.save_if_different(self, sheet: Sheet, text: Str) {
  if @held.read(sheet.file_name()) is some(found) and found == text.bytes { return }
  @held.save(sheet.file_name(), text)
}

// A run doesn't start if a van that isn't loaded has a list, so one that's there now isn't ours.
pub fn DayFolder.remove_stray_lists(self, today: Day) {
  for van in today.ledger.vans_loaded..today.storm.vans.size {
    name = Sheet.van(van).file_name()
    if @held.has_file(name) { @held.remove(name) }
  }
}

pub fn DayFolder.unlock(edit self) { @held.unlock() }

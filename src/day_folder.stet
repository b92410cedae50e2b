// A day's output folder, and the order in which its files are saved.
import ./day { Day }
import ./day_clock { DayClock }
import ./held_folder { HeldFolder }
import ./lists { Sheet }
import ./progress { Origin, Progress }

pub data DayFolder {
  held: HeldFolder,
  origin: Origin,
  vans_listed: Size,  // how many vans' lists are known to have been saved
}

// Saves the progress and every list. The progress goes first, so that a restart never contradicts a
// list that someone may have read. `on_van_listed` is told of each van once its list is safe, and
// of whether that list is new.
pub fn DayFolder.save(edit self, today: Day, clock: DayClock, on_van_listed: fn(Size, Bool)) {
  now = clock.now()
  Progress.of(today, @origin, now, @vans_listed).save(@held)
  for sheet in lists.sheets(today.ledger) {
    text = lists.text(sheet, today, clock.now())  // A van may have been missed during this save.
    if sheet is :confirmed { @list_leavers_for_follow_up(text, today, clock) }
    @save_if_different(sheet, text)

    :van(van) = sheet else continue
    is_new = van == @vans_listed
    if is_new {
      // Once this is recorded, the van keeps its boxes even if its list is taken away.
      @vans_listed += 1
      Progress.of(today, @origin, now, @vans_listed).save(@held)
    }

    on_van_listed(van, is_new)
  }
}

// Someone who is no longer confirmed stays on that list until they're on the follow-up list, so
// that everyone is listed even after a crash.
fn DayFolder.list_leavers_for_follow_up(self, confirmed: Str, today: Day, clock: DayClock) {
  earlier = @held.read(Sheet.confirmed.file_name()) else return
  both = lists.with_leavers(confirmed, earlier.utf8_lossy()) else return
  @save_if_different(:confirmed, both)
  @save_if_different(:follow_ups, lists.text(:follow_ups, today, clock.now()))
}

// Anyone may have changed the file since we wrote it, so only its bytes can show that it's right.
fn DayFolder.save_if_different(self, sheet: Sheet, text: Str) {
  if @held.read(sheet.file_name()) is some(found) and found == text.bytes { return }
  @held.save(sheet.file_name(), text)
}

// A run doesn't start if a van that isn't loaded has a list, so one that's there now isn't ours.
pub fn DayFolder.remove_stray_lists(self, today: Day) {
  for van in today.ledger.vans_loaded..today.storm.vans.size {
    name = Sheet.van(van).file_name()
    if @held.has_file(name) { @held.remove(name) }
  }
}

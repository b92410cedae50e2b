// The output folder, for the command that has its lock. Files are reached through the open folder
// and not by its path, which may come to lead to a copy that another command has locked.
import io
import tasks

const retry_interval = 20ms

// How long to wait for commands that are saving their news, or for a run that's starting.
pub const lock_patience = 30s

pub type HeldFolder { pub readonly path: Path, folder: io.Folder, lock: io.Lock? }

// The path no longer leads to the folder that we hold, so nobody would find what we save.
pub type Moved {}

// Returns none if another command has the lock.
pub fn HeldFolder.try_lock(path: Path) -> HeldFolder? {
  folder = io.Folder.open_to_edit(path)
  lock = folder.lock(0s) catch io.Error { reason: :busy, .. } { return none }
  HeldFolder { path, folder, lock }
}

// Waits between two tries at the lock. Returns false if it's time to give up.
pub fn pause_before(deadline: MonotonicTime) -> Bool {
  Clock.monotonic() < deadline and tasks.sleep(retry_interval) is :woke
}

pub fn HeldFolder.unlock(edit self) { @lock = none }

pub fn HeldFolder.check_in_place(self) {
  (some(ours), some(found)) = (@folder.stat(), io.stat(@path)) else fail Moved {}
  if not ours.is_same_file(found) { fail Moved {} }
}

pub fn HeldFolder.has_file(self, name: Str) -> Bool {
  @folder.stat(name) is some(found) and found.kind is not :folder
}

pub fn HeldFolder.file_names(self) -> List<Text> {
  @folder.list_names().filter(name => @has_file(name))
}

pub fn HeldFolder.read(self, name: Str) -> List<u8>? {
  as_cleanup(() => @folder.read(name)) catch io.Error { reason: :missing, .. } { return none }
}

pub fn HeldFolder.save(self, name: Str, contents: [u8]) {
  as_cleanup(() => @folder.save(name, contents))
  @check_in_place()
}

pub fn HeldFolder.remove(self, name: Str) {
  as_cleanup(() => @folder.remove(name))
  @check_in_place()
}

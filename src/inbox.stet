// How news reaches a run that's going. Only whoever has the output folder's lock may save in it, so
// a command that finds a run there leaves a letter in the run's inbox, and waits for a reply.
import codec
import io
import json { Json }
import ./held_folder { HeldFolder, lock_patience, pause_before }
import ./news { News, Reply }
import ./progress { Origin }

// A command has five seconds in all.
const reply_patience = 4.5s

pub data Letter { origin: Origin, news: News }

Letter is Json

fn inbox_in(output: Path) -> Path { "{output}/.news-inbox" }

// A run keeps its inbox locked, which tells it from a command that will soon let the folder go.
pub type Inbox { folder: Path, lock: io.Lock? }

// Letters that were left for an earlier run are thrown away, or they could undo later news.
pub fn Inbox.open(output: Path) -> Inbox {
  folder = inbox_in(output)
  io.remove_tree(folder, durable: false)
  io.make_folders(folder, durable: false)
  Inbox { folder, lock: io.lock("{folder}/", lock_patience) }
}

// Anyone who is still waiting saves their own news, once the output folder is unlocked.
pub fn Inbox.close(edit self) {
  _ = as_cleanup(() => io.remove_folder_if_empty(@folder, durable: false)) catch _ { false }
  @lock = none
}

// Returns the letters by name, oldest first. Each is removed first, so that none is taken twice.
// Trouble here doesn't stop the calls, and whoever gets no reply gives their news again.
pub fn Inbox.take_letters(self) -> List<(Text, Letter)> {
  var letters = List<(Text, Letter)>()
  for file_name in (io.list_names(@folder) catch _ { return letters }) {
    name = file_name.strip_suffix(".letter") else continue
    text = io.read_text("{@folder}/{file_name}") catch _ { "" }
    io.remove("{@folder}/{file_name}", durable: false) catch _ { break }
    if json.try_decode<Letter>(text) is some(letter) { letters.push((name, letter)) }
  }

  letters
}

pub fn Inbox.reply(self, name: Str, reply: Reply) {
  as_cleanup(() => io.save("{@folder}/{name}.reply", json.encode(reply), durable: false)) catch _ {}
}

pub fn is_run_going(output: Path) -> Bool {
  _probe = io.lock("{inbox_in(output)}/", 0s, shared: true) catch e {
    if e.reason is not (:busy | :missing) { fail e }
    return e.reason is :busy
  }

  false
}

pub type Outcome = replied(Reply) | no_run(HeldFolder) | no_reply

// Hands the letter to the run that's going. If that run ends first, returns the folder.
pub fn send(output: Path, letter: Letter) -> Outcome {
  name = "{Clock.now().micros().zero_pad(20)}-{codec.hex(Random.bytes(8))}"
  letter_file: Path = "{inbox_in(output)}/{name}.letter"
  reply_file: Path = "{inbox_in(output)}/{name}.reply"

  // The inbox is missing if the run has just ended.
  io.save(
    letter_file,
    json.encode(letter),
    durable: false,
  ) catch io.Error { reason: :missing, .. } {}
  outcome = wait_for_reply(output, reply_file)
  for file in [letter_file, reply_file] {
    // The next run clears what's left.
    as_cleanup(() => io.remove(file, durable: false)) catch _ {}
  }

  outcome
}

fn wait_for_reply(output: Path, reply_file: Path) -> Outcome {
  deadline = Clock.monotonic() + reply_patience
  loop {
    // This comes first, since a run may reply just before it ends.
    folder = HeldFolder.try_lock(output)
    text = io.read_text(reply_file) catch io.Error { reason: :missing, .. } { "" }
    if json.try_decode<Reply>(text) is some(reply) { return :replied(reply) }
    if take folder is some(held) { return :no_run(held) }
    if not pause_before(deadline) { return :no_reply }
  }
}

// The worker's folder, which has a report for each client, and what the next run needs to go on.
import bytes { Bytes }
import crc
import io
import ./checker { Progress }
import ./sites { Client, Site }

// The system releases the lock however this process ends.
pub unique type Folder { top: Path, lock: io.Lock }

// Two workers would each keep their own pace, and overwrite each other's reports.
pub data InUse {}

// Going on without the file would erase it, or drop links from a report.
pub data Damaged { file: Text }

pub fn Folder.open(top: Path) -> Folder {
  io.make_folders("{top}/pages")
  lock = io.lock("{top}/lock", 0s) catch io.Error { reason: :busy, .. } { fail InUse {} }

  // A run that was killed may have left files that a power cut would undo, and this one relies on
  // them without writing them again.
  io.sync("{top}/pages")
  io.sync("{top}/reports") catch io.Error { reason: :missing, .. } {}
  io.sync(top)
  Folder { top, lock }
}

// Leaves a report alone if it's unchanged, so that whatever watches the file bothers nobody.
pub fn Folder.save_report(self, client: Client, report: Str) {
  path: Path = "{@top}/reports/{client}.txt"
  previous = io.read(path) catch io.Error { reason: :missing, .. } { [] }
  if previous == report.bytes { return }

  io.make_folders("{@top}/reports")
  io.save(path, report)
}

pub fn Folder.save_site(self, client: Client, site: Site) {
  io.save("{@top}/pages/{client}", with_checksum(bytes.encode(site)))
}

pub fn Folder.load_sites(self) -> Map<Client, Site> {
  var loaded = Map<Client, Site>()
  for name in io.list_names("{@top}/pages") {
    client = Client.of(name) else continue  // An interrupted save leaves a hidden file.
    saved = io.read("{@top}/pages/{client}")
    damaged = Damaged { file: "pages/{client}" }
    loaded[client] =
      bytes.try_decode<Site>(without_checksum(saved) else fail damaged) else fail damaged
  }

  loaded
}

// `worker_time` is on the worker's own clock, as the times in `progress` are, and `system_time` is
// the same moment on the system's.
pub data Checkpoint { progress: Progress, worker_time: Moment, system_time: Moment }

Checkpoint is Bytes { is_saved = true }

pub fn Folder.save_checkpoint(self, checkpoint: Checkpoint) {
  io.save("{@top}/checks", with_checksum(bytes.encode(checkpoint)))
}

pub fn Folder.load_checkpoint(self) -> Checkpoint? {
  // A file that can't be read isn't taken for a first run, which would forget the hosts' pauses.
  claim if succeeds and result is none { io.read failed io.Error { reason: :missing, .. } }

  saved = io.read("{@top}/checks") catch io.Error { reason: :missing, .. } { return none }
  damaged = Damaged { file: "checks" }
  bytes.try_decode<Checkpoint>(without_checksum(saved) else fail damaged) else fail damaged
}

// A damaged address may still decode, and would then be fetched and reported.
fn with_checksum(contents: [u8]) -> List<u8> {
  concat([crc.crc32(0, contents).be_bytes(), contents])
}

fn without_checksum(saved: [u8]) -> [u8]? {
  checksum = try saved.be32(0)
  if checksum == crc.crc32(0, saved[4..]) { saved[4..] } else { none }
}

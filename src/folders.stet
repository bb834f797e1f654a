// The worker's folder, which has a report for each client.
import io
import ./sites { Client }

// The system releases the lock however this process ends.
pub unique type Folder { top: Path, lock: io.Lock }

// Two workers would each keep their own pace, and overwrite each other's reports.
pub data InUse {}

pub fn Folder.open(top: Path) -> Folder {
  io.make_folders(top)
  lock = io.lock("{top}/lock", 0s) catch io.Error { reason: :busy, .. } { fail InUse {} }
  Folder { top, lock }
}

// Leaves a report alone if it's unchanged, so that whatever watches the file bothers nobody.
pub fn Folder.save_report(self, client: Client, report: Str) {
  path: Path = "{@top}/reports/{client}.txt"
  previous = io.read(path) catch io.Error { reason: :missing, .. } { [] }
  if previous == report.bytes { return }

  io.make_folders("{@top}/reports")
  io.save(path, report)
}

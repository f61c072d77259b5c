// Has commands take the archive's lock in the order that they came.
//
// The lock is an flock on the folder, and that alone keeps commands apart. But it serves its
// waiters in no order, so each command first takes a place in a queue, by a shared fcntl lock on
// one "byte" of the folder. Linux keeps those apart from flocks. Taking one never waits, needs no
// file and no permission to write, and ends when the folder is closed or its process is killed.
//
// The order is: the readers at place 0, the change at 0, the readers at 1, and so on. Two changes
// that come at the same moment may share a place, and then the flock decides between them.
import io
import system { Disk }

// Numbering starts again whenever the queue is empty, and only a change uses up a place.
const place_count = 1 << 60

// Each kind has a range of bytes, with one for each place.
pub table Kind | first_byte: Int {
  reader       | 0
  change       | place_count
}

const long_wait = 10s

// Waits for as long as it takes. The place is kept until `folder` is closed.
pub fn wait_for_lock(folder: io.Folder, kind: Kind) -> io.Lock {
  // The lock is only tried from a place in the queue, once nobody ahead is in the way.
  claim before io.Folder.lock {
    any join_queue(_, _) returned place { last is_held_up(_, kind, place) returned false }
  }

  place = join_queue(folder, kind)
  began = Clock.monotonic()
  var has_said_so = false
  loop {
    if not is_held_up(folder, kind, place) and try_lock(folder, kind) is some(lock) { return lock }

    waited = Clock.monotonic() - began
    if waited >= long_wait and not has_said_so {
      Log.line("yesterday: waiting for another command on this archive")
      has_said_so = true
    }

    _ = Timer.sleep(if waited < 1s { 1ms } else { 50ms })
  }
}

// Takes the first place that has nobody behind it.
fn join_queue(folder: io.Folder, kind: Kind) -> Int {
  var place = 0
  while is_anyone(folder, :change, from: place) or is_anyone(folder, :reader, from: place + 1) {
    place += 1
  }

  match Disk.lock(folder.handle, kind.first_byte + place, 1, :shared) {
    :done => place
    :failed(reason) => fail folder.error("", reason)
  }
}

fn is_held_up(folder: io.Folder, kind: Kind, place: Int) -> Bool {
  is_anyone(folder, :change, below: place)
    or (kind == :change and is_anyone(folder, :reader, below: place + 1))
}

// Whether another command of this kind has one of these places.
fn is_anyone(folder: io.Folder, kind: Kind, from: Int = 0, below: Int = place_count) -> Bool {
  if from == below { return false }
  match Disk.is_locked(folder.handle, kind.first_byte + from, below - from) {
    :locked => true
    :unlocked => false
    :failed(reason) => fail folder.error("", reason)
  }
}

// A program that doesn't queue may have it, such as an earlier version or a backup under flock(1).
fn try_lock(folder: io.Folder, kind: Kind) -> io.Lock? {
  folder.lock(wait: 0s, shared: kind == :reader) catch io.Error { reason: :busy, .. } { none }
}

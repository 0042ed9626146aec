// Keeps the disk busy while a file is being written. Otherwise it would only start at the sync that
// ends the save, which then takes as long as all the rest.
part of main

const sync_step = 1 << 21
const draft_changed = tasks.Notify.new()

// The hidden file that a save writes. An output such as a pipe has none.
shared port Draft = DraftState { begin, grow, end, next_sync }

type DraftState { file: system.FileId? = none, unsynced: Size = 0, has_ended: Bool = false }
type NextSync = due(system.FileId) | no_more

fn DraftState.begin(edit self, file: system.FileId) { @file = file }

fn DraftState.grow(edit self, size: Size) {
  @unsynced += size
  if @unsynced >= sync_step { draft_changed.wake_all() }
}

fn DraftState.end(edit self) {
  @has_ended = true
  draft_changed.wake_all()
}

fn DraftState.next_sync(edit self) -> NextSync? {
  if @has_ended { return :no_more }
  if @unsynced < sync_step { return none }
  @unsynced = 0
  :due(try @file)
}

// Changes nothing about a save, and only notes which file it's writing.
type DraftWatcher {}

DraftWatcher is Disk {
  fn draft(
    self,
    folder: system.OpenFile,
    name: [u8],
    overwrite: system.Overwrite,
    mode: Int?,
  ) -> Disk.draft {
    outcome = Disk.draft(folder, name, overwrite, mode)
    if outcome is :ok(file) { Draft.begin(file.id()) }
    outcome
  }

  forward open, open_like, open_to_change, open_above, save_target, draft_in_turn, draft_like
  forward create_to_replace, publish, copy_range, read_at, read_at_yielding, write_at, sync
  forward sync_yielding, resize, reserve, truncate_and_reopen, size, stat_file, lock, is_locked
  forward sync_parent, unlink, keep_open, free_space, close, real_path
}

DraftWatcher is Fs {
  forward begin, read, write, list, list_with_stat, stat_path, prefetch, mkdir, mkdir_above
  forward rename, remove
}

// Passes what `fill` writes to a save's `add`, and syncs the draft meanwhile. The last of those
// syncs ends before this returns, so the save can't miss a failure.
fn with_early_syncs<E>(
  path: Path,
  add: fn([u8]) fails io.Error,
  fill: fn(fn([u8]) fails io.Error) fails E | io.Error,
) {
  _ = tasks.all(
    () => {
      fill(bytes => {
        add(bytes)
        Draft.grow(bytes.size)
        _ = tasks.yield_now()
      })

      Draft.end()
    },
    () => {
      while draft_changed.wait_for_item(() => Draft.next_sync()) is :ok(:due(file)) {
        match Disk.sync_yielding(file, false) {
          :done => {}
          :failed(reason) => fail io.error(path, reason)
          else => fail io.error(path, :canceled)
        }
      }
    },
  )
}

// Lets every core make the outputs' numbered pieces, while one core for each output writes its
// pieces in order. A writer makes pieces too, whenever its next one isn't ready.
import tasks
import ./adler { Checksum }
import ./buffer { Buffer }

pub data Piece { bytes: Buffer = Buffer.new(), checksum: Checksum = Checksum.new() }

// A wait ends with this if another core has failed.
pub data Canceled {}

pub locked port Board = Jobs { next_step, finish, give_back, release, is_released }

const changed = tasks.Notify.new()

// Jobs start in order, and each needs one of the spare pieces. That limits the memory, and the
// piece that the first writer is waiting for has always been started.
pub type Jobs {
  started: Size = 0,
  finished: List<Piece?>,
  spare: List<Piece>,
  released: Bool = false,
}

pub fn Jobs.new(count: Size, at_once: Size) -> Jobs {
  require at_once >= 1

  Jobs { finished: List.filled(count, none), spare: List.filled(at_once, Piece {}) }
}

type Step = write(Piece) | make(Size, Piece) | stop

// `limit` is the first job that the caller won't start. Returns none if it has to wait.
fn Jobs.next_step(edit self, wanted: Size?, limit: Size) -> Step? {
  if wanted is some(number) and @finished[number].take() is some(piece) { return :write(piece) }
  if @started >= limit {
    return if wanted is none { :stop } else { none }
  }

  piece = try @spare.pop()
  @started += 1
  :make(@started - 1, piece)
}

fn Jobs.finish(edit self, number: Size, take piece: Piece) {
  @finished[number] = piece
  changed.wake_all()
}

fn Jobs.give_back(edit self, take piece: Piece) {
  @spare.push(piece)
  changed.wake_all()
}

fn Jobs.release(edit self) {
  @released = true
  changed.wake_all()
}

fn Jobs.is_released(self) -> Bool { @released }

// Waits until some core has called `Board.release`.
pub fn wait_for_release() {
  if not changed.wait_until(() => Board.is_released()) { fail Canceled {} }
}

// Makes pieces until all of those before `limit` have been started.
pub fn help(limit: Size, make: fn(Size, edit Piece)) { _ = work_until(none, limit, make) }

// Passes the pieces from `first` up to `end` to `write`.
pub fn pass_on<E>(first: Size, end: Size, make: fn(Size, edit Piece), write: fn(Piece) fails E) {
  for number in first..end {
    piece = work_until(number, end, make) else panic("a writer is never told to stop")
    write(piece)
    Board.give_back(piece)
  }
}

fn work_until(wanted: Size?, limit: Size, make: fn(Size, edit Piece)) -> Piece? {
  loop {
    :ok(step) = changed.wait_for_item(() => Board.next_step(wanted, limit)) else fail Canceled {}
    match take step {
      :write(piece) => return piece
      :stop => return none
      :make(number, used) => {
        var piece = used
        piece.bytes.clear()
        make(number, edit piece)
        Board.finish(number, piece)
      }
    }
  }
}

import cores

fn make_numbered(number: Size, edit piece: Piece) { piece.bytes.add("{number} ") }

fn collected(first: Size, end: Size) -> Text {
  var bytes = List<u8>()
  pass_on(first, end, make_numbered, piece => bytes.extend(piece.bytes.bytes()))
  bytes.utf8_lossy()
}

test "each writer gets its pieces once and in order, however the cores take turns" {
  with Board = Jobs.new(7, each(1, 2, 8)) {
    simulate(() => cores.each(4, core => match core {
      0 => {
        expect collected(0, 4) == "0 1 2 3 "
        Board.release()
      }
      1 => {
        expect collected(4, 7) == "4 5 6 "
        wait_for_release()
      }
      else => help(7, make_numbered)
    }))
  }
}

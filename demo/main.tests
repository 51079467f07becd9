import system { FakeLog, FakeStdout }

test "the picker follows its printers as they come and go" {
  var stdout = FakeStdout.new()
  code = with Console = edit stdout, Log = FakeLog.new() { main() }
  expect code == 0
  expect stdout.out.utf8_lossy().trim() == """
    p1 arrives
      p1 is now shown as model: Inkwell
    p2 arrives
      p2 is now shown as model: Inkwell, floor: 2
      p1 is now shown as model: Inkwell, floor: 1
    p3 arrives
      p3 is now shown as model: Inkwell, room: Library
      p2 is now shown as model: Inkwell, floor: 2, room: Studio
    p4 arrives
      p4 is now shown as model: Inkwell, room: Library
      it can't be told from p3
    p4 moves
      p4 is now shown as model: Inkwell, floor: 3
      it's no longer a twin of p3
    p3 goes
    A tidy
      p2 is now shown as model: Inkwell, floor: 2
    Looking up model: Inkwell, floor: 2
      it's p2
    """
}

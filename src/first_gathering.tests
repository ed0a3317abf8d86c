import system { FakeDisk, FakeEnv }
import unix { FakeProcess }
import ./keyboard { KeyQueue, SharedKeyQueue }

// A terminal on which nothing is typed.
type IdleTerminal {}

IdleTerminal is ScreenIo {
  forward size, palette, is_full_screen, hold, release, draw, write, wait_for_resize, suspend

  fn read(self, _max_bytes: Size) -> ScreenIo.read {
    _ = tasks.sleep(24h)
    :closed
  }
}

with Fs, Disk, FileInfo, FileControl = FakeDisk.new(),
  Process = FakeProcess.new(),
  Env = FakeEnv {},
  ScreenIo = IdleTerminal {},
  SharedKeyQueue = KeyQueue.new()

// This stands in for a proof, since none can follow a value from one thread to another.
test "no path is lost, added or repeated between the threads" {
  count = each(0, 1, 2, 3, 100, 1100)
  names: List<Text> = [
    "a",
    "A",
    ".hidden",
    "two words",
    "line\nbreak",
    "語",
    system.decode_file_name([0xff]),
  ]
  paths = List.filled_by(count, n => "{n.zero_pad(4)}/{names[n % names.size]}")
  for path in paths { Fs.files["top/{path}"] = [] }
  Fs.files["top/locked/secret"] = []
  Fs.denied = ["top/locked"]

  listing = run("top", 130) else panic("there's no signal")
  expect listing == tree.gather("top")
  expect listing.paths == paths and listing.problems.size == 1
}

import system { FakeDisk, FakeEnv }
import tasks

with Fs, Disk, FileInfo, FileControl = FakeDisk.new(),
  Env = FakeEnv { vars: Map.of_pairs([("XDG_STATE_HOME", "state")]), arguments: [] }

// This is much shorter than the test of two whole pickers, so it tries many more orders.
test "choices that are saved at the same time are all kept" {
  names: List<Text> = ["a", "b", "c"]
  simulate(only: [], () => {
    _ = tasks.map(names, name => remember("/top", [name], Clock.now()))
  })

  expect load().chosen_at.keys().sorted() == ["/top/a", "/top/b", "/top/c"]
  expect Fs.files.has("state/pick/history.json")
}

import system { FakeDisk, FakeEnv, FakeStdout }

test "the demo saves a picture and prints a line for each frame" {
  var stdout = FakeStdout.new(), disk = FakeDisk.new()
  with Console = edit stdout, Fs, Disk, FileInfo, FileControl = edit disk {
    // The trail is 147.1 cells long, so 24 cameras fall along it, and one more at its end.
    fly_valley("frames", Specs { width: 16, height: 10 }, side: 200, speed: 6.25)
    expect io.list_names("frames").size == 25
    expect io.read("frames/024.ppm").starts_with("P6\n16 10\n255\n")
  }

  // On a map this small, the first signpost is under the screen, and the second is the nearest.
  lines = stdout.out.utf8_lossy()
  expect lines.count("\n") == 25 and lines.contains(`showing ["Mill 2km"`)
  expect not lines.lines()[0].contains(" 0 trail pixels")
}

test "a budget that isn't a number of cycles gets the usage" {
  budget = each("lots", "-1", "99999999999999999")
  var stdout = FakeStdout.new(), disk = FakeDisk.new()
  with Env = FakeEnv { arguments: ["frames", "{budget}"] },
      Console = edit stdout,
      Fs, Disk, FileInfo, FileControl = edit disk {
    expect main() == 2
  }
}

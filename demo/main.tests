import system { FakeDisk, FakeLog, FakeStdout }

with Fs, Disk, FileInfo, FileControl = FakeDisk.new()

test "the slip is finished after the lid closes, and saved with just its black dots" {
  var stdout = FakeStdout.new()
  code = with Console = edit stdout, Log = FakeLog.new() { main() }
  expect code == 0
  lines = stdout.out.utf8_lossy()
  expect lines.starts_with("300 ms: lid_open") and lines.contains("printed 274 rows")

  pixels = try io.read("receipt.pgm").strip_prefix("P5 384 274 255\n")
  for y, row in receipt.draw() {
    expect every x in 0..384 { (pixels[y * 384 + x] < 255) == row.has(x) }
  }
}

import system { FakeDisk, FakeLog, FakeStdout }
import thermal { Row }

with Fs, Disk, FileInfo, FileControl = FakeDisk.new()

test "the slip is printed again when the paper runs out, and saved with just its black dots" {
  var stdout = FakeStdout.new()
  code = with Console = edit stdout, Log = FakeLog.new() { main() }
  expect code == 0
  lines = stdout.out.utf8_lossy()
  expect lines.starts_with("300 ms: lid_open") and lines.contains("printed 495 rows")
  expect lines.contains("1000 ms: paper_missing")
  expect lines.ends_with("receipt 1: printed, with 1 spoiled copy\n")

  pixels = try io.read("receipt.pgm").strip_prefix("P5 384 495 255\n")
  spoiled = receipt.draw()[..164] + List.filled(24, Row.white())
  for y, row in spoiled + receipt.draw_heading() + receipt.draw() {
    expect every x in 0..384 { (pixels[y * 384 + x] < 255) == row.has(x) }
  }
}

import system { FakeLog, FakeStdout }

test "the demo restores the border" {
  var stdout = FakeStdout.new()
  code = with Console = edit stdout, Log = FakeLog.new() { main() }
  expect code == 0
  expect stdout.out.utf8_lossy().lines() == [
    "??=????????????-????????|????????  30 free  three stitches survive",
    "|?=????-|?=????-|?=????-|?=????-|   5 free  the motif repeats every 8 stitches",
    "|-=???=-|-=???=-|-=???=-|-=???=-|   2 free  the border reads the same from both ends",
    "It can't repeat every 2: it would tie positions 24 and 2, which hold different values",
    "Still to choose: [3, 5, 11, 13, 19, 21, 27, 29]",
    "Still to choose: [4, 12, 20, 28]",
    "|-=*O*=-|-=*O*=-|-=*O*=-|-=*O*=-|   0 free  two choices finish it",
  ]
}

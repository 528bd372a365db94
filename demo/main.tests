import system { FakeLog, FakeStdout }

test "the demo shows slugs that merge, drain and arrive, and its liquid adds up" {
  var stdout = FakeStdout.new()
  code = with Console = edit stdout, Log = FakeLog.new() { main() }
  expect code == 0
  expect stdout.out.utf8_lossy() == """
    380 s: slug 3 joins slug 2, making 6,347 L
    500 s: slug 5 joins slug 4, making 6,743 L
    940 s: slug 0 drains back down a climb
    950 s: slug 1 drains back down a climb
    1630 s: slug 2 arrives with 5,285 L
    1748 s: slug 4 arrives with 5,636 L
    2,315 L lie at 1000 m
    4,462 L lie at 3000 m
    17700000 ml entered = 10921860 delivered + 6778140 held
    The largest slug was 5,636 L.

    """
}

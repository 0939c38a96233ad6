import system { FakeLog, FakeStdout }

const report = """
  A plain solve:
    A faces 0.0°
    B faces 60.2°
    C faces 120.0°
    D faces 180.0°
    E faces -119.8°
    F faces -59.9°
    C-E is flagged, with a residual of 39.9°
      the cycle C-E-B is out by 39.2°
    B-E is flagged, with a residual of 0.4°
      the cycle C-E-B is out by 39.2°
    B-C is flagged, with a residual of 0.3°
      the cycle C-E-B is out by 39.2°
  With sifting:
    A faces 0.0°
    B faces 60.1°
    C faces 120.0°
    D faces 180.0°
    E faces -119.8°
    F faces -59.9°
    C-E is flagged, with a residual of 39.7°
      the cycle C-E-B is out by 39.2°
    B-C is cleared
    B-E is cleared

  """

test "the demo finds the mismatched pair" {
  var stdout = FakeStdout.new()
  code = with Console = edit stdout, Log = FakeLog.new() { main() }
  expect code == 0
  expect stdout.out.utf8_lossy() == report
}

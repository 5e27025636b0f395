import system { FakeLog, FakeStdout }

test "the two small counts share one rectangle" {
  var stdout = FakeStdout.new()
  code = with Console = edit stdout, Log = FakeLog.new() { main() }
  expect code == 0
  expect stdout.out.utf8_lossy() == """
    To publish:
           0-17  18-39  40-64  65+  Total
    North     x     41     37    x     92
    East     18     64     55    9    146
    South     x     29     33    x     76
    West      7     52     48   26    133
    Total    38    186    173   50    447

    To keep private:
    North, 0-17 (sensitive): is 2, could be 0 to 13
    North, 65+ (extra): is 12, could be 1 to 14
    South, 0-17 (extra): is 11, could be 0 to 13
    South, 65+ (sensitive): is 3, could be 1 to 14

    """
}

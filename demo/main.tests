import system { FakeLog, FakeStdout }

test "the caret follows the cursor past tabs and wide characters" {
  var stdout = FakeStdout.new()
  code = with Console = edit stdout, Log = FakeLog.new() { main() }
  expect code == 0
  expect stdout.out.utf8_lossy() == """
    Jump to 1:21: byte 37 is line 1, column 21
    09:01   WARN    東京 is slow
                         ^
    Jump to 1:14: byte 29 is line 1, column 12
    09:01   WARN    東京 is slow
                ^
    Type ING! and step over the tab: byte 34 is line 1, column 24
    09:01   WARNING!        東京 is slow
                            ^
    Jump to 0:999: byte 29 is line 0, column 36
    09:01   WARNING!        東京 is slow
                                        ^

    """
}

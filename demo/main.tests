import system { FakeLog, FakeStdout }

test "Tuesday is charted in the bins that were saved on Monday" {
  var stdout = FakeStdout.new()
  code = with Console = edit stdout, Log = FakeLog.new() { main() }
  expect code == 0
  expect stdout.out.utf8_lossy().ends_with("""
    Saved \{"points":[2,28,95,480],"owner":"above","outer":"included"}
    Tuesday, in Monday's bins
      [2, 28)    ##
      [28, 95)   #
      [95, 480]  ###
      low        #
      high       #

    """)
}

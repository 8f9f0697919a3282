import system { FakeLog, FakeStdout }

test "the catalog is printed in order of date" {
  var stdout = FakeStdout.new()
  code = with Console = edit stdout, Log = FakeLog.new() { main() }
  expect code == 0
  expect stdout.out.utf8_lossy() == """
    The old mill: 1911 or earlier (inferred)
    Wedding: 2 June 1923 (day uncertain)
    The new car: the late 1920s
      which adds 1929
    Ada's birthday: 9 May of an unknown year in the late 1920s
      which adds 9 May 1929
    At the lake: summer 1931
      which adds between 1 and 9 June 1931
    School play: 1934, or possibly 1936
    Snow in the yard: March of an unknown year
    The family lived there from the early 1920s to around 1938.

    """
}

import system { FakeLog, FakeStdout }

test "the roots move together, and the number stays" {
  var stdout = FakeStdout.new()
  code = with Console = edit stdout, Log = FakeLog.new() { main() }
  expect code == 0
  expect stdout.out.utf8_lossy().lines()[6..].join("\n") == """
    After, the heap uses 4 words
      outer's number          0x100000b0
      outer's saved register  0x100000d0
      sum's array             0x100000d0
      sum's end pointer       0x100000e8
      the array's last item   42
    Nothing moved, because return address 0x403000, at word 5 of thread 0, isn't in the table
    """
}

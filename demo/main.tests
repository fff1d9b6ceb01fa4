import system { FakeLog, FakeStdout }

test "the session outlives its first connection, and goes with its second" {
  var stdout = FakeStdout.new()
  code = with Console = edit stdout, Log = FakeLog.new() { main() }
  expect code == 0
  expect stdout.out.utf8_lossy() == """
    root: 0 own, 4419 total
      connection 1: 64 own, 4419 total, limit 8192
        session: 256 own, 259 total
          user name: 3 own, 3 total
        read buffer: 4096 own, 4096 total

    An upload of 5000 bytes would put connection 1 over its limit.

    Closing connection 1:
      freed read buffer, 4096 bytes
      freed connection 1, 64 bytes

    root: 0 own, 323 total
      connection 2: 64 own, 323 total, limit 8192
        session: 256 own, 259 total
          user name: 3 own, 3 total

    Closing connection 2:
      freed user name, 3 bytes
      freed session, 256 bytes
      freed connection 2, 64 bytes

    """
}

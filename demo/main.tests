import system { FakeLog, FakeStdout }

test "the session outlives its first connection, and goes with its second" {
  var stdout = FakeStdout.new()
  code = with Console = edit stdout, Log = FakeLog.new() { main() }
  expect code == 0
  expect stdout.out.utf8_lossy() == """
    root: 64 own, 4736 total
      connection 1: 128 own, 4672 total, limit 8192
        session: 320 own, 384 total
          user name: 64 own, 64 total
        read buffer: 4160 own, 4160 total

    An upload of 5000 bytes would put connection 1 over its limit.

    Closing connection 1:
      freed read buffer, 4096 bytes
      freed connection 1, 64 bytes

    root: 64 own, 576 total
      connection 2: 128 own, 512 total, limit 8192
        session: 320 own, 384 total
          user name: 64 own, 64 total

    Closing connection 2:
      freed user name, 3 bytes
      freed session, 256 bytes
      freed connection 2, 64 bytes

    """
}

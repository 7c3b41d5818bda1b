import system { FakeLog, FakeStdout }

test "the listener breaks four assertions, and removing it mends them all" {
  var stdout = FakeStdout.new()
  code = with Console = edit stdout, Log = FakeLog.new() { main() }
  expect code == 0
  expect stdout.out.utf8_lossy() == """
    At the start: 5 live, 0 freed, 0 assertions failed

    With the listener: 7 live, 0 freed, 4 assertions failed
    Session should have at most 2 instances, but has 3:
      pool[0]
      on_timeout.session
      pool[1]
    Session#3 can be reached without passing its owner, Pool#1:
      on_timeout.session
    Session#3 should be dead, but is still reachable:
      on_timeout.session
    Buffer#5 should have one reference to it, but has at least two:
      on_timeout.session.buffer
      pool[1].buffer

    Without it: 5 live, 2 freed, 0 assertions failed

    """
}

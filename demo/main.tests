import system { FakeLog, FakeStdout }

test "the forecast prints the bytes that it always has, under every schedule" {
  var stdout = FakeStdout.new()
  code = with Console = edit stdout, Log = FakeLog.new() { main() }
  expect code == 0
  expect stdout.out.utf8_lossy() == """
    Q1: inflation 4.41%, and 9 paths in 10 are from 3.76% to 5.07%
    Q2: inflation 3.93%, and 9 paths in 10 are from 3.07% to 4.77%
    Q3: inflation 3.54%, and 9 paths in 10 are from 2.59% to 4.49%
    Q4: inflation 3.23%, and 9 paths in 10 are from 2.24% to 4.21%

    1 core, 32100 turns: the same bytes
    3 cores, 1255 turns: the same bytes
    16 cores, 8024 turns: the same bytes

    With batches that overlap by one path: conflict at byte 8008: process 1.1 wrote 166 and process 1.2 wrote 49

    """
}

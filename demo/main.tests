import system { FakeLog, FakeStdout }

test "the demo explains each use, and forgets the text that it removes" {
  var stdout = FakeStdout.new()
  code = with Console = edit stdout, Log = FakeLog.new() { main() }
  expect code == 0
  expect stdout.out.utf8_lossy().trim_end() == """
    MS in letter:
      0.38 Multiple Sclerosis (defined in clinic, review)
      0.27 Microsoft (defined in invoice)
      0.20 mass spectrometry (defined in lab)
    MS in memo:
      0.47 mass spectrometry (defined in lab)
      0.20 Multiple Sclerosis (defined in clinic, review)
      0.15 Microsoft (defined in invoice)
    MS in invoice:
      1.98 Microsoft (defined earlier, at token 2)
      0.25 Multiple Sclerosis (defined in clinic, review)
      0.20 mass spectrometry (defined in lab)
    Conflict: MS is Multiple Sclerosis or mass spectrometry or Microsoft
    Undefined: MRI in clinic, letter
    Removed lab.
    MS in memo:
      0.20 Multiple Sclerosis (defined in clinic, review)
      0.15 Microsoft (defined in invoice)
    """
}

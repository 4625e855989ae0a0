import system { FakeLog, FakeStdout }

test "the demo finds each word" {
  var stdout = FakeStdout.new()
  code = with Console = edit stdout, Log = FakeLog.new() { main() }
  expect code == 0
  expect stdout.out.utf8_lossy().trim_end() == """
    INPUT                    LITERAL                      SUGGESTIONS
    Five sloppy taps         gwlkp                        hello, people, brown
    The last one undone      gwlk                         hello, help, call
    A swipe                  wertyuioiuytrtyuhjklkjhgfd   world, would, word
    A habit, at first        doy                          dot, sit, not
    The same, 60 words on    doy                          sit, dot, with
    4 6 6 3 on a remote      gmmd                         good, home, gone
    """
}

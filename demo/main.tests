import system { FakeLog, FakeStdout }

test "the demo shows a displacement, a return and what blocks each" {
  var stdout = FakeStdout.new()
  with Console = edit stdout, Log = FakeLog.new() { main() }
  expect stdout.out.utf8_lossy().lines() == [
    "Install Search",
    "  Search is on",
    "Install Go to line",
    "  Go to line is off, since Search has ctrl+g",
    "Install Emacs keys",
    "  Search is off, since Emacs keys has ctrl+f",
    "  Emacs keys is on",
    "  Go to line is on",
    "ctrl+g runs Go to line",
    "Uninstall Emacs keys",
    "  Go to line is off, since Search has ctrl+g",
    "  Search is on",
    "ctrl+g runs Search",
    "ctrl+b runs nothing",
  ]
}

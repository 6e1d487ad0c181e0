import system { FakeLog, FakeStdout }

test "the demo shows a displacement, a return, what blocks each, an amendment, a batch and a rename" {
  var stdout = FakeStdout.new()
  with Console = edit stdout, Log = FakeLog.new() { expect main() == 0 }
  expect stdout.out.utf8_lossy().lines() == [
    "Install Search",
    "  Search is on",
    "Install Go to line",
    "  Go to line is off, since Search has ctrl+g",
    "Install Emacs keys",
    "  Search is off, since Emacs keys has ctrl+f",
    "  Emacs keys is on",
    "  Go to line is on",
    "ctrl+g runs Go to line",
    "Uninstall Emacs keys",
    "  Go to line is off, since Search has ctrl+g",
    "  Search is on",
    "ctrl+g runs Search",
    "ctrl+b runs nothing",
    "Rebind Search",
    "  Search has new shortcuts",
    "  Go to line is on",
    "Upgrade Search to Search 2",
    "  This will turn off Go to line",
    "  Go to line is off, since Search 2 has ctrl+g",
    "  Search 2 is on",
    "Remap ctrl+g to ctrl+l",
    "  Search 2 has new shortcuts",
    "ctrl+l runs Search 2",
    "ctrl+g runs nothing",
  ]
}

// The window's events come through a port, since a test's browser can't lose the focus.
pub port WindowEvents {
  wait_for(names: List<Text>) within forever -> heard
}

pub data BrowserEvents {}

pub BrowserEvents is WindowEvents {
  fn wait_for(self, names: List<Text>) -> WindowEvents.wait_for {
    claim before Window.wait_for(asked) { asked == names }

    await Window.wait_for(names)
    :heard
  }
}

// The clipboard, behind a port so that a test can stand in for a browser that refuses.

pub port Copier {
  write(text: Str) within forever -> written | refused
}

pub data BrowserCopier {}

pub BrowserCopier is Copier {
  fn write(self, text: Str) -> Copier.write {
    if await Clipboard.write(text) { :written } else { :refused }
  }
}

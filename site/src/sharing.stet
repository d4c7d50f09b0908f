// Links that replay a machine.
import browser
import router
import widgets/toasts
import ./rules/codes
import ./rules/machine { Machine }

// The machine that this page was opened to show, if it was.
pub fn linked_machine() -> Machine? {
  machine = codes.decode(try router.query("machine"))
  if machine is none {
    toasts.show("That link's machine has a screw loose, and won't run.")
  }

  machine
}

// The clipboard is behind a port so that a test can have it refuse.
pub port Copier {
  put(text: Str) within forever -> copied | refused
}

pub data BrowserCopier {}

pub BrowserCopier is Copier {
  fn put(self, text: Str) -> Copier.put {
    if await Clipboard.write(text) { :copied } else { :refused }
  }
}

pub action copy_link(machine: Machine) {
  skip if running

  link = "{window.location.origin}{window.location.pathname}?machine={codes.encode(machine)}"
  if await Copier.put(link) is :copied {
    toasts.show("Copied a link that replays this machine.", kind: :success)
  } else {
    toasts.show("Copy this link by hand: {link}", duration: 0s)
  }
}

// Links that replay a machine.
import browser
import router
import widgets/toasts
import ./rules/codes
import ./rules/machine { Machine }

// The machine that this page was opened to show, if it was.
pub fn linked_machine() -> Machine? {
  machine = codes.decode(try router.query("machine"))
  if machine is none {
    toasts.show("That link's machine has a screw loose, and won't run.")
  }

  machine
}

pub action copy_link(machine: Machine) {
  skip if running

  link = "{window.location.origin}{window.location.pathname}?machine={codes.encode(machine)}"
  if await Clipboard.write(link) {
    toasts.show("Copied a link that replays this machine.", kind: :success)
  } else {
    toasts.show("Copy this link by hand: {link}", duration: 0s)
  }
}

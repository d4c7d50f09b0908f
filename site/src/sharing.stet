// Links that replay a machine, or invite a friend to a hotel room.
import browser
import router
import widgets/toasts
import ./captions { no_such_room }
import ./rules/codes
import ./rules/hotel { RoomNumber, read_number }
import ./rules/machine { Machine }
import ./state/screens
import ./state/title

task open_link {
  if linked_room() is some(number) { title.choose_room(:hotel(number)) }
  if linked_machine() is some(machine) { screens.watch_as_guest(machine) }
}

// The machine that this page was opened to show, if it was.
fn linked_machine() -> Machine? {
  machine = codes.decode(try router.query("machine"))
  if machine is none {
    toasts.show("That link's machine has a screw loose, and won't run.")
  }

  machine
}

// The room that this page was opened with an invitation to. If there's a machine, only that counts.
fn linked_room() -> RoomNumber? {
  if router.query("machine") is not none { return none }
  number = read_number(try router.query("room"))
  if number is none { toasts.show("That link's room isn't there. {no_such_room}") }
  number
}

// The clipboard is behind a port so that a test can have it refuse.
pub port Copier {
  put(text: Str) within forever -> copied | refused
}

pub data BrowserCopier {}

pub BrowserCopier is Copier {
  fn put(self, text: Str) -> Copier.put {
    if await Clipboard.write(text) { :copied } else { :refused }
  }
}

pub fn copy_link(machine: Machine) {
  copy_address("machine={codes.encode(machine)}", "Copied a link that replays this machine.")
}

pub fn invite(number: RoomNumber) {
  copy_address("room={number}", "Copied a link to room {number}, which gives nothing away.")
}

action copy_address(query: Text, notice: Text) {
  skip if running

  link = "{window.location.origin}{window.location.pathname}?{query}"
  if await Copier.put(link) is :copied {
    toasts.show(notice, kind: :success)
  } else {
    toasts.show("Copy this link by hand: {link}", duration: 0s)
  }
}

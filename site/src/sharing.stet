// Sending a game to a friend, as a link that holds all its moves.
import browser
import router
import widgets/dialog
import widgets/toasts
import ./play
import ./rules/record

// A test's browser never refuses the clipboard, so a test that needs it to replaces this port.
pub port LinkClipboard {
  write(link: Str) within forever -> copied | refused
}

pub data BrowserClipboard {}

pub BrowserClipboard is LinkClipboard {
  fn write(self, link: Str) -> LinkClipboard.write {
    if await Clipboard.write(link) { :copied } else { :refused }
  }
}

pub action copy_link() {
  skip if running

  link = "{window.location.origin}{window.location.pathname}?game={record.write(play.current)}"
  if await LinkClipboard.write(link) == :copied {
    toasts.show("Copied. Whoever opens the link can carry on from here.", kind: :success)
  } else {
    toasts.show("This browser wouldn't copy the link. It's {link}", kind: :error, duration: 0s)
  }
}

pub action open_link() {
  skip if running

  text = router.query("game") else return

  // If the address kept the game, a reload would offer it again.
  router.replace("?")
  sent = record.parse(text) else {
    toasts.show("That link doesn't hold a game that can be played.", kind: :error)
    return
  }

  loses_nothing = play.current.moves.is_empty() or sent.continues(play.current)
  if loses_nothing or await may_replace() { play.saved.switch_to_link(sent) }
}

fn may_replace() -> Bool {
  await dialog.confirm(
    "Open the game in this link?",
    detail: "It will replace the game that you have here.",
    accept: "Open it",
    decline: "Keep mine",
  )
}

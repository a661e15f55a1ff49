// Keeping the game in the browser, where every tab shares it.
import json
import storage
import widgets/toasts
import ./rules/game { Game }
import ./rules/record

// What the player is told about a save that can't be opened. The notebook shows `unopened` for as
// long as that's still the save. A link writes over it before anyone could read that, so `replaced`
// then takes over, above the title, until it's dismissed or the game changes.
pub table Notice | text: Str {
  unopened       | "Your last game can't be opened, so this is another. The browser will keep a copy."
  replaced       | "Your last game can't be opened. The browser has kept a copy."
}

// This isn't any game's record, since the slot won't write its default over a save that it can't
// read.
const no_save = ""

// `on.leave` runs whenever the game that's on show is left for another, by this tab or any other.
pub helper kept_game(on.leave) {
  // Earlier versions kept the game here. It stands in until the next save.
  var older_save: Text = json.try_decode<Text>(Storage.get(:local, "game") else "") else no_save

  // The game's record is all that's kept. Its area outlasts a crash.
  live slot = storage.slot(
    "game",
    @older_save,
    from_text: playable_record,
    area: :unsent,
    on.outside_change: leave(),
  )

  live replayed = record.parse(@slot.value)
  pub live current = @replayed else Game(1, :alone)

  live is_unreadable = @slot.is_unreadable or (@replayed is none and @slot.value != no_save)
  var was_replaced = false

  pub fn shows(notice: Notice) -> Bool {
    match notice {
      :unopened => @is_unreadable
      :replaced => @was_replaced
    }
  }

  pub fn dismiss_replaced() { @was_replaced = false }

  // A tab that was asleep may be showing an old game. It then catches up, changes nothing, and
  // returns false.
  pub fn switch_to(next: Game) -> Bool {
    leave()
    seen = copy @slot.value
    written = record.write(next)
    was_up_to_date = @slot.change(newest => {
      if newest != seen { return false }
      newest = copy written
      true
    })

    if not was_up_to_date {
      toasts.show("The game has changed in another tab. Have a look, and try again.")
    }

    was_up_to_date
  }

  // One notice takes over just if the other goes. It doesn't go if the storage is too full to
  // write.
  pub fn switch_to_link(sent: Game) {
    had_notice = shows(:unopened)
    if switch_to(sent) { @was_replaced = had_notice and not shows(:unopened) }
  }

  fn leave() {
    dismiss_replaced()
    on.leave()
  }
}

// If this refuses a save, the slot keeps a copy of it before writing over it.
fn playable_record(stored: Str) -> Text? {
  text = try json.try_decode<Text>(stored)
  if record.parse(text) is none { none } else { text }
}

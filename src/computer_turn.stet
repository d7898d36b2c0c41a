// The timing of the computer's turn. It has four steps, and each one that waits has its own timer.
//
// 1. The computer pauses, so that the player sees what their own peg did.
// 2. It thinks and presses its peg. No key is read meanwhile, so one that arrives just after may
//    have been pressed on its turn. That's why the peg keys, Space and Enter, are now locked.
// 3. The lock waits for the frame that paints the peg.
// 4. It lasts a moment longer, while the keys that were held up are read and the player looks.
import extra/term_ui as ui
import ./app { App, Sitting }

pub const pause_time = 900ms
pub const lock_time = 150ms

// The lock belongs to the App and not to a Sitting, so that a new game can't cut it short.
pub type PegLock = unlocked | until_painted | until_seen

// Steps 1 and 2. Only the board calls this. A timer is dropped when the view stops asking for it,
// so after the menu or the question the pause starts over.
pub fn play_when_due(edit app: App) {
  if app.sitting?.computer_to_play() is not none and ui.after("pause", pause_time) {
    app.play_for_computer()
    app.peg_lock = :until_painted
  }
}

// Steps 3 and 4, which run on every screen. One timer wouldn't do: set along with the peg, it would
// count from before the computer began to think, and a long think would use it up.
pub fn PegLock.release_when_due(edit self) {
  match self {
    :until_painted => if ui.after("next frame", 1ms) { self = :until_seen }
    :until_seen => if ui.after("lock", lock_time) { self = :unlocked }
    :unlocked => {}
  }
}

// A lock that's left over from the computer's last game never holds up two friends.
pub fn PegLock.applies_to(self, sitting: Sitting) -> Bool {
  self is not :unlocked and sitting.computer is not none
}

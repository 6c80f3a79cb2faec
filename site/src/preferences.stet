// The player's choices, which are remembered.
import json { Json }
import storage

pub data Preferences { is_slow: Bool = false, shows_chalk: Bool = true, has_sound: Bool = true }
Preferences is Json

live saved = storage.slot("preferences", Preferences {}, shows_notice: false)
pub live chosen = @saved.value
pub live is_refused = @saved.has_failed

pub fn choose(preferences: Preferences) { @saved.set(preferences) }

// A player seldom changes a setting, so one that was refused can't wait for the next.
pub fn save_again() {
  if @is_refused { choose(@chosen) }
}

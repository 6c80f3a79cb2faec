import ../game
import ../preferences { Preferences }

// One of these makes the game easier, and turning the other off makes it harder.
pub view Options() {
  <div class="options">
    <label>
      <input
        type="checkbox"
        role="switch"
        checked={game.is_slow}
        disabled={game.trial is not none}
        on.change={preferences.choose(Preferences { ..preferences.chosen, is_slow: checked })}
      />
      "Half speed"
    </label>
    <label>
      <input
        type="checkbox"
        role="switch"
        checked={preferences.chosen.shows_chalk}
        on.change={preferences.choose(Preferences { ..preferences.chosen, shows_chalk: checked })}
      />
      "Chalk outline"
    </label>
  </div>
}

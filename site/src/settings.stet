// Choices about how the game is shown, which the browser remembers.
import json { Json }
import storage

data Settings { shows_spoilers: Bool = true, is_brisk: Bool = false }
Settings is Json

live saved = storage.slot("settings", Settings {})

pub live shows_spoilers = @saved.value.shows_spoilers
pub live is_brisk = @saved.value.is_brisk

// This one starts off every time, since a page that has just loaded may not make a sound.
pub var has_sound = false

pub view Switches() {
  <div class="switches" role="group" aria-label="Settings">
    <Switch
      label="Spoilers"
      is_on={@shows_spoilers}
      on.flip={@saved.change(it => it.shows_spoilers = value)}
    />
    <Switch label="Fast" is_on={@is_brisk} on.flip={@saved.change(it => it.is_brisk = value)}/>
    <Switch label="Sound" is_on={@has_sound} on.flip={@has_sound = value}/>
  </div>
}

view Switch(label: Str, is_on: Bool, on.flip: Bool) {
  <label>
    <input type="checkbox" role="switch" checked={is_on} on.change={on.flip(checked)}/>{label}
  </label>
}

import icons { Icon }
import ../bench
import ../editing
import ../player { Speed }
import ../sharing
import ../sound/voices { Voice }
import ../sound/web_speaker
import ./hold_buttons { HoldButtons }
import ./touch_buttons { TwoHandedButton }

pub view Toolbar() {
  <div class="toolbar">
    <HoldButtons/>
    <div class="row">
      <button class="primary start" on.click={bench.scatter()}>
        if bench.is_at_rest {
          <Icon name={icons.play}/>"Start them"
        } else {
          <Icon name={icons.shuffle}/>"Scatter"
        }
      </button>
      <button on.click={bench.stop_all()}><Icon name={icons.square}/>"Stop all"</button>
      <TwoHandedButton on.press={bench.knock()}>
        <Icon name={icons.hand_fist}/>"Knock"
      </TwoHandedButton>
    </div>
    <Building/>
    <Playing/>
  </div>
}

view Building() {
  <div class="row">
    <button
      class="ghost"
      aria-label="Add a metronome"
      disabled={not editing.can_add_metronome}
      on.click={editing.add_metronome()}
    >
      <Icon name={icons.plus}/>"Metronome"
    </button>
    <button
      class="ghost"
      aria-label="Add a board"
      disabled={not editing.can_add_board}
      on.click={editing.add_board()}
    >
      <Icon name={icons.plus}/>"Board"
    </button>
    <button class="ghost" disabled={not bench.can_undo} on.click={editing.undo()}>
      <Icon name={icons.undo_2}/>"Undo"
    </button>
    <button
      class="ghost icon"
      aria-label="Copy a link"
      data-tip="Copy a link"
      on.click={sharing.copy_link()}
    >
      <Icon name={icons.link}/>
    </button>
  </div>
}

view Playing() {
  <div class="row">
    <button
      class="ghost icon"
      aria-label="Pause"
      data-tip="Pause"
      aria-pressed={bench.is_paused}
      on.click={bench.toggle_pause()}
    >
      <Icon name={if bench.is_paused { icons.play } else { icons.pause }}/>
    </button>
    <div class="segmented" role="group" aria-label="Speed">
      for speed in Speed.all {
        <button aria-pressed={player.speed == speed} on.click={player.set_speed(speed)}>
          {speed.label}
        </button>
      }
    </div>
    <select aria-label="Voice" value={player.voice} on.change={player.set_voice(value)}>
      for voice in Voice.all { <option value={voice.name}>{voice.title}</option> }
    </select>
    <button
      class="ghost icon"
      aria-label="Mute"
      data-tip="Mute"
      aria-pressed={web_speaker.is_muted}
      on.click={web_speaker.toggle_mute()}
    >
      <Icon name={if web_speaker.is_muted { icons.volume_x } else { icons.volume_2 }}/>
    </button>
  </div>
}

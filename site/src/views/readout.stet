// Says what the latest note is, and shows which of its string's harmonics are sounding.
import ../session
import ../strings
import ../rules/motion { Motion, visible_harmonics }
import ../rules/pitch { hertz, note_name, note_of, pitch_name, tuning_label }
import ../rules/words { explanation, title }

pub view Readout() {
  <section class="panel readout" aria-label="The latest note">
    if strings.latest is some(motion) {
      <Note motion={motion}/>
    } else {
      <div class="note muted-note">
        <p class="name">"–"</p>
        <h2>"Nothing played yet"</h2>
        <p class="tuning">"Pluck a string to begin."</p>
      </div>
      <p class="explanation">
        "A string sounds many harmonics at once. These bars will show which."
      </p>
    }
    <Spectrum motion={strings.latest else Motion(1)}/>
    <EchoButton/>
  </section>
}

view Note(motion: Motion) {
  live pitch = motion.vibration.pitch()

  <div class="note {motion.color().class}">
    <p class="name">{pitch_name(@pitch)}</p>
    <h2>{title(motion)}</h2>
    <p class="tuning">
      if @pitch is some(pitch) {
        "{hertz(pitch).to_fixed(1)} Hz, {tuning_label(pitch)}"
      } else {
        "No clear pitch"
      }
    </p>
  </div>
  <p class="explanation">{explanation(motion)}</p>
}

view EchoButton() {
  live pitch = strings.latest?.vibration.pitch()
  live note = if @pitch is some(pitch) { note_of(pitch) } else { none }

  <button
    class="small"
    disabled={@note is none}
    on.click={if @note is some(note) { session.echo(note) }}
  >
    if @note is some(note) {
      "Echo {note_name(note)} in other colors"
    } else {
      "Echo it in other colors"
    }
  </button>
}

view Spectrum(motion: Motion) {
  <ol class="spectrum {motion.color().class}" aria-hidden="true">
    for harmonic in 1..=visible_harmonics {
      <li class.favored={motion.vibration.favors(harmonic)}>
        <span class="track">
          <span class="bar" style.height="{bar_percent(motion.vibration.level(harmonic))}%"></span>
        </span>
        "{harmonic}"
      </li>
    }
  </ol>
}

// A bar covers 70 decibels, as the ear hears loudness by ratios.
fn bar_percent(level: F64) -> Int {
  if level == 0.0 { return 0 }
  (100.0 + 20.0 * level.log10() / 0.7).to_int_clamped(0, 100)
}

// The panel in which to record a phrase, or choose one to read, recolor, play and practice.
import icons { Icon }
import ../library
import ../playback
import ../player
import ../session
import ../sheet
import ../rules/recoloring { Coloring }
import ../rules/speed { Speed }
import ../rules/study { study_name }
import ./editing { Editing }
import ./staff { Staff }

pub view Phrases() {
  <section class="panel phrases" aria-label="Phrases">
    // A refusal comes where Record was, so it's seen however long the list of phrases is.
    <Troubles/>
    <header>
      <Starters/>
      <div class="group shelf" role="group" aria-label="Phrase">
        <Choice is_chosen={sheet.chosen is none} on.click={session.choose_phrase(none)}>
          {study_name}
        </Choice>
        for entry in library.entries {
          <Choice is_chosen={sheet.chosen == entry.id} on.click={session.choose_phrase(entry.id)}>
            {entry.name}
          </Choice>
        }
        <Editing/>
      </div>
    </header>
    <div class="manner"><Speeds/><Colorings/></div>
    <Staff key={sheet.chosen}/>
  </section>
}

view Starters() {
  <div class="group">
    <button
      class="small"
      disabled={library.is_loading}
      on.click={
        session.start_recording()
        if not session.was_refused { show_qin() }
      }
    >
      <Icon name={icons.circle_dot}/>"Record"
    </button>
    <button
      class="small"
      on.click={
        session.start_play()
        show_qin()
      }
    >
      <Icon name={icons.play}/>"Play"
    </button>
    <button
      class="small"
      on.click={
        session.start_practice()
        show_qin()
      }
    >
      <Icon name={icons.target}/>"Practice"
    </button>
  </div>
}

// The prompter is below the qin, which comes first if the window is too short for both.
fn show_qin() {
  if not player.hands.fingers.is_empty() { return }
  Window.scroll_into_view("prompter")
  Window.scroll_into_view("qin")
}

view Speeds() {
  <div class="group speeds" role="group" aria-label="Speed">
    <span class="caption" aria-hidden="true">"Speed"</span>
    for speed in Speed.all {
      <Choice is_chosen={playback.speed == speed} on.click={session.choose_speed(speed)}>
        {speed.label}
      </Choice>
    }
  </div>
}

view Colorings() {
  live count = sheet.notes.count(note => sheet.coloring.is_lacked_by(note))

  <div class="group colorings" role="group" aria-label="Color">
    <span class="caption" aria-hidden="true">"Color"</span>
    for coloring in Coloring.all {
      <Choice is_chosen={sheet.coloring == coloring} on.click={session.choose_coloring(coloring)}>
        {coloring.label}
      </Choice>
    }
    <p class="tally" role="status">
      if sheet.coloring != :as_played {
        <span class.some={@count > 0}>
          "{@count} of {sheet.notes.size} {if @count == 1 { "lacks" } else { "lack" }} the color"
        </span>
      }
    </p>
  </div>
}

// These are buttons, since a select or radio buttons would take the digits or the arrows.
view Choice(is_chosen: Bool, children: view(), ...button) {
  <button class="ghost small choice" aria-pressed={is_chosen} ...><span>children()</span></button>
}

view Troubles() {
  if session.was_refused and library.is_full {
    <p class="alert warning" role="alert">
      "There's only room for twelve phrases. Delete one to record another."
    </p>
  }
  if library.is_unavailable {
    <p class="alert warning" role="alert">
      "Saved phrases couldn't be read, because the browser refused its storage. "
      "Allow this site's data, and reload to get them back."
    </p>
  }
  if library.has_failed {
    <p class="alert danger" role="alert">
      "A phrase couldn't be saved in this browser, whose storage may be full or turned off. "
      "The latest changes will be lost when the page is closed."
    </p>
  }
  if library.unreadable_count > 0 {
    <p class="alert warning" role="alert">
      "{library.unreadable_count.with_noun("saved phrase", "saved phrases")} couldn't be read."
    </p>
  }
}

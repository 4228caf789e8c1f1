// The panel in which to choose a note, and see and hear each way to play it.
import icons { Icon }
import ../finder
import ../keys { ArrowOwner }
import ../session
import ../strings
import ../rules/fingering { Color, Fingering, marked_harmonic, open_string }
import ../rules/pitch { note_name, tuning_label }
import ../rules/places { hui_position }
import ../rules/words { place_in_ways }
import ./piano { Piano }
import ./play_button { PlayButton }
import ./sketch { Sketch }

// Players liken the three colors of sound to earth, heaven and a human voice.
table Family | color: Color | label: Str | tradition: Str | description: Str                                   | absence: Str {
  open       | :open        | "Open"     | "sǎn · earth"  | "Here is C3 on the whole string, deep and full."   | "No open string"
  harmonic   | :harmonic    | "Harmonic" | "fàn · heaven" | "The same note by a light touch, clear as a bell." | "No marked harmonic"
  pressed    | :pressed     | "Pressed"  | "àn · human"   | "And again, held to the wood and free to slide."   | "No string is low enough to press for this note."
}

// Until a note is chosen, each row offers C3 in its color.
fn sample(family: Family) -> Fingering {
  match family {
    :open => open_string(6)
    :harmonic => marked_harmonic(1, 7)
    :pressed => Fingering { string: 3, contact: :pressed(hui_position(9)) }
  }
}

pub view Ways() {
  <section class="panel ways" aria-label="Ways to play a note">
    <Heading/>
    <div class="scroller"><KeepsArrows owner={:piano}><Piano/></KeepsArrows></div>
    for family in Family.all { <FamilyRow family={family}/> }
  </section>
}

// The slider and the piano need the arrow keys, which otherwise move the left hand.
view KeepsArrows(owner: ArrowOwner, children: view()) {
  <div
    class="keeps-arrows"
    on.keydown={keys.keep_arrows(event)}
    on.focusin={keys.give_arrows_to(owner)}
    on.focusout={keys.give_arrows_to(:hand)}
  >
    children()
  </div>
}

view Heading() {
  <header>
    if finder.note is some(note) {
      <h2>"{finder.offered.size.with_noun("way", "ways")} to play {note_name(note)}"</h2>
      <PlayButton
        piece={:echo}
        label="Echo them all"
        class="primary small"
        disabled={finder.offered.is_empty()}
        on.click={session.toggle_echo()}
      />
      <button
        class="ghost small icon"
        aria-label="Clear"
        title="Clear"
        on.click={session.choose_note(none)}
      >
        <Icon name={icons.x}/>
      </button>
    } else {
      <h2>"Choose a note to see the ways to play it"</h2>
    }
    <label class="tolerance">
      <span>"In tune within ±{finder.tolerance.with_noun("cent", "cents")}"</span>
      <KeepsArrows owner={:tolerance}>
        <input
          type="range"
          aria-label="Tolerance in cents"
          min="1"
          max="49"
          value={finder.tolerance}
          on.input={session.set_tolerance(value)}
        />
      </KeepsArrows>
    </label>
  </header>
}

view FamilyRow(family: Family) {
  live ways = finder.offered.filter(way => way.contact.color() == family.color)

  <div class="family {family.color.class}">
    <span class="swatch"></span>
    <h3>{family.label}<small>{family.tradition}</small></h3>
    if finder.note is none {
      <div class="sample"><Way way={sample(family)}/><p>{family.description}</p></div>
    } else if @ways.is_empty() {
      <p>
        {family.absence} if family != :pressed {
          " is within {finder.tolerance.with_noun("cent", "cents")} of this note."
        }
      </p>
    } else {
      <ul>
        for way in @ways key (way.string, way.contact.position() else 0) {
          <li><Way way={way}/></li>
        }
      </ul>
    }
  </div>
}

view Way(way: Fingering) {
  live tuning = way.pitch().map(pitch => tuning_label(pitch)) else ""

  <button
    class="plain way"
    class.sounding={strings.is_sounding(way)}
    aria-label="{way.contact.color().name}, string {way.string}, {place_in_ways(way.contact)}, {@tuning}"
    on.click={session.play_way(way)}
  >
    <Sketch contact={way.contact}/>
    <span>"String {way.string}, "<b>{place_in_ways(way.contact)}</b></span>
    <small>{@tuning}</small>
  </button>
}

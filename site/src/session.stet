// The phrase that's written out, and what's being done: recording, playing or practicing.
import ./finder
import ./library
import ./performer
import ./player
import ./strings
import ./rules/cues { at_speed, cues_of }
import ./rules/phrases { PlayedNote, longest_ms }
import ./rules/pitch { name_of }
import ./rules/practice { Practice }
import ./rules/recoloring { Coloring, recolor }
import ./rules/recording { Recording }
import ./rules/shelf { Kept }
import ./rules/speed { Speed }
import ./rules/stamps { Stamped }
import ./rules/study { study, study_name }
import ./rules/vibration { Gesture }

// The id of a kept phrase, or none for the study.
pub var chosen: Text? = none
pub var coloring = Coloring.as_played
pub var speed = Speed.full

live kept: Kept? = if @chosen is some(id) { library.find(id) } else { none }

pub live name: Text = @kept?.name else study_name
pub live notes: List<PlayedNote> = recolor(@kept?.phrase else study, @coloring, finder.tolerance)

var recording: Recording? = none

pub live recorded_count: Int? = @recording?.note_count

pub var practice: Practice? = none

// Why a recording ended.
pub type Ending = stopped | out_of_time | out_of_notes

// What came of the last thing that was under way. It's about the chosen phrase.
pub type Outcome = nothing_played | kept(Ending) | practiced(misses: Int, is_over: Bool)

pub var outcome: Outcome? = none
pub var was_refused = false

// The index of the note that Play has come to, or that Practice waits for.
pub live current: Int? = if @practice is some(practice) {
  practice.index
} else if performer.playing == :phrase {
  performer.notes_begun - 1
} else {
  none
}

pub live current_note: PlayedNote? = if @current is some(index) { @notes.get(index) } else { none }
pub live is_under_way = @recording is not none or @current is not none

pub fn choose(id: Text?) {
  if id == @chosen { return }
  stop_reading()
  @chosen = id
  @outcome = none
}

pub fn choose_coloring(next: Coloring) {
  if next == @coloring { return }
  stop_reading()
  @coloring = next
}

pub fn choose_speed(next: Speed) {
  if next == @speed { return }
  stop_playing()
  @speed = next
}

pub fn leave_if_deleted() {
  if @chosen is some(id) and library.find(id) is none { choose(none) }
}

pub fn play_note(note: PlayedNote) { performer.start(:note, at_speed(cues_of([note]), @speed)) }

pub fn record() {
  // One that's under way may be the twelfth.
  end_recording(:stopped)
  @was_refused = library.is_full
  if @was_refused { return }
  begin()
  @recording = Recording()
}

pub fn play() {
  begin()
  performer.start(:phrase, at_speed(cues_of(@notes), @speed))
}

pub fn start_practice() {
  begin()
  @practice = Practice(@notes)
  end_practice_if_over()
}

fn begin() {
  stop()
  @outcome = none

  // The prompter is below the qin, which comes first if the window is too short for both.
  if player.hands.fingers.is_empty() {
    Window.scroll_into_view("prompter")
    Window.scroll_into_view("qin")
  }
}

pub fn stop() {
  end_recording(:stopped)
  stop_reading()
}

fn stop_playing() {
  performer.stop(:phrase)
  performer.stop(:note)
}

// This is called whenever the written notes may change.
pub fn stop_reading() {
  stop_playing()
  if @practice.take() is some(ended) { @outcome = :practiced(ended.misses, ended.is_over()) }
}

fn end_practice_if_over() {
  if @practice?.is_over() == true { stop_reading() }
}

// Takes one of her plucks, or a slide or a touch on a note that she plucked.
pub fn hear(played: Stamped) {
  hear_in_recording(played)
  hear_in_practice(played.gesture)
}

fn hear_in_practice(gesture: Gesture) {
  if edit @practice is some(so_far) {
    played = gesture.fingering
    if gesture.is_plucked {
      so_far.hear_pluck(played)
    } else {
      so_far.hear_move(played, name_of(strings.pitch_of(played.string)))
    }
  }

  end_practice_if_over()
}

// She can't finish a note that has died away, or whose string the page has plucked.
task start_lost_note_over {
  run while @practice?.begun_string() is some(string) and not strings.rings_for_her(string)

  if edit @practice is some(so_far) { so_far.start_note_over() }
}

fn hear_in_recording(played: Stamped) {
  count = @recorded_count else return

  // A timer can be late, so this doesn't rely on `time_out`.
  if @recording?.is_out_of_time(played.stamp) == true { return end_recording(:out_of_time) }
  if edit @recording is some(so_far) and not so_far.add(played) {
    return end_recording(:out_of_notes)
  }

  if count == 0 and played.gesture.is_plucked { time_out() }
}

action time_out() {
  restart if running

  await sleep(Duration.from_ms(longest_ms))
  end_recording(:out_of_time)
}

fn end_recording(ending: Ending) {
  recorded = @recording.take()?.phrase() else return
  time_out.stop()
  if recorded.notes.is_empty() {
    @outcome = :nothing_played
    return
  }

  choose(library.keep(recorded))
  @outcome = :kept(ending)
}

// Starts what she asks for, and is the one place that says what ends what.
import ./finder
import ./library
import ./performer
import ./playback
import ./practice
import ./recorder { Ending }
import ./sheet
import ./strings
import ./rules/cues { cues_of }
import ./rules/echo { echo_of }
import ./rules/fingering { Fingering }
import ./rules/phrases { PlayedNote, longest_ms }
import ./rules/pitch { Note }
import ./rules/recoloring { Coloring }
import ./rules/speed { Speed }
import ./rules/stamps { Stamped }
import ./rules/study { study }
import ./rules/vibration { Gesture }
import ./rules/ways { Tolerance }

// `start_or_stop` is Record, Play, Practice or their Stop. Playback is Play or a clicked note.
// Besides these, the performer has only one piece at a time, so starting Play, a clicked note,
// Listen or an echo ends whichever was playing. Only that and its own Stop end Listen.
table Cause         | ends_recording: Bool | ends_practice: Bool | ends_playback: Bool | ends_echo: Bool {
  start_or_stop     | true                 | true                | true                | false
  practice_finished | false                | true                | true                | false
  phrase_or_color   | false                | true                | true                | false
  tolerance         | false                | true                | true                | true
  speed             | false                | false               | true                | false
  piano_or_way      | false                | false               | false               | true
}

fn end_for(cause: Cause) {
  if cause.ends_recording { keep_recording(:stopped) }
  if cause.ends_practice and practice.stop() is some(ended) {
    @outcome = :practiced(ended.misses, ended.is_over())
  }

  if cause.ends_playback { playback.stop() }
  if cause.ends_echo { performer.stop(:echo) }
}

// What came of the last recording or practice. It's about the chosen phrase.
pub type Outcome = nothing_played | kept(Ending) | practiced(misses: Int, is_over: Bool)

pub var outcome: Outcome? = none
pub var was_refused = false

// The index of the note that Practice waits for, or that Play has come to.
pub live current: Int? = if practice.progress is some(so_far) {
  so_far.index
} else {
  playback.current
}

pub live current_note: PlayedNote? = if @current is some(index) {
  sheet.notes.get(index)
} else {
  none
}

pub live is_under_way = recorder.note_count is not none or @current is not none

// Record, Play and Practice.

pub fn start_recording() {
  // One that's under way may be the twelfth.
  keep_recording(:stopped)
  @was_refused = library.is_full
  if @was_refused { return }
  make_way()
  recorder.start()
}

pub fn start_play() {
  make_way()
  playback.play(sheet.notes)
}

pub fn start_practice() {
  make_way()
  practice.start(sheet.notes)
  end_practice_if_finished()
}

fn make_way() {
  end_for(:start_or_stop)
  @outcome = none
}

pub fn stop() { end_for(:start_or_stop) }

// Takes one of her plucks, or a slide or a touch on a note that she plucked.
pub fn hear(played: Stamped) {
  if recorder.hear(played) is some(limit) { keep_recording(limit) }
  practice.hear(played.gesture)
  end_practice_if_finished()
}

fn end_practice_if_finished() {
  if practice.progress?.is_over() == true { end_for(:practice_finished) }
}

task end_recording_on_time {
  run while recorder.has_first_pluck

  await sleep(Duration.from_ms(longest_ms))
  keep_recording(:out_of_time)
}

// Ends any recording that's under way, and chooses the phrase that it made.
fn keep_recording(ending: Ending) {
  recorded = recorder.stop() else return
  if recorded.notes.is_empty() {
    @outcome = :nothing_played
    return
  }

  choose_phrase(library.keep(recorded))
  @outcome = :kept(ending)
}

// The choices that they go by.

pub fn choose_phrase(id: Text?) {
  if id == sheet.chosen { return }
  end_for(:phrase_or_color)
  sheet.choose(id)
  @outcome = none
}

task leave_deleted_phrase {
  run while sheet.is_deleted

  choose_phrase(none)
}

pub fn choose_coloring(coloring: Coloring) {
  if coloring == sheet.coloring { return }
  end_for(:phrase_or_color)
  sheet.choose_coloring(coloring)
}

pub fn choose_speed(speed: Speed) {
  if speed == playback.speed { return }
  end_for(:speed)
  playback.choose_speed(speed)
}

pub fn set_tolerance(cents: Tolerance) {
  end_for(:tolerance)
  finder.set_tolerance(cents)
}

// The piano, its ways and their echo, and Listen.

// Plays the note's first way. With none, it clears the piano.
pub fn choose_note(note: Note?) {
  end_for(:piano_or_way)
  finder.choose(note)
  if finder.offered.first() is some(way) { play_way(way) }
}

pub fn play_way(way: Fingering) {
  end_for(:piano_or_way)
  _ = strings.play(Gesture { fingering: way, is_plucked: true }, :way)
}

pub fn echo(note: Note) {
  finder.choose(note)
  performer.start(:echo, echo_of(finder.offered))
}

pub fn toggle_echo() { performer.toggle(:echo, echo_of(finder.offered)) }

// Listen marks no note, so it ends with the last pluck.
pub fn toggle_listen() {
  performer.toggle(:listen, cues_of(study.notes, last_pause: 0s))
}

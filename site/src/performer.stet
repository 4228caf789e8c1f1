// Plays a piece on the strings, from its cues. There's only ever one under way.
import ./speaker
import ./strings
import ./rules/cues { Cue }

// Each is named for what starts it.
pub type Piece = play | clicked_note | listen | echo

var latest_piece = Piece.echo

pub live playing: Piece? = if perform.running { @latest_piece } else { none }

pub var notes_begun = 0

// After a longer stall than this, a piece goes on from where it was, and doesn't rush to catch up.
const longest_lag = 250ms

action perform(cues: List<Cue>) {
  restart if running

  // Every sleep runs a little over, and a slide has hundreds, so the cues are timed by the clock.
  var due = Clock.monotonic()
  @notes_begun = 0
  for index, cue in cues {
    _ = strings.play(cue.gesture, :piece)
    if cue.gesture.is_plucked { @notes_begun += 1 }
    if index == 0 and speaker.is_starting {
      await until not speaker.is_starting
      due = Clock.monotonic()
    }

    now = Clock.monotonic()
    if now - due > longest_lag { due = now }
    due += cue.pause
    if due > now { await sleep(due - now) }
  }
}

pub fn start(piece: Piece, cues: List<Cue>) {
  strings.end_slowing()
  @latest_piece = piece
  perform(cues)
}

pub fn stop(piece: Piece) {
  if @playing != piece { return }
  perform.stop()
  strings.end_slowing()
}

// Starts a piece, or stops it if it's the one that's playing.
pub fn toggle(piece: Piece, cues: List<Cue>) {
  if @playing == piece { stop(piece) } else { start(piece, cues) }
}

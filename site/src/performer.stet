// Plays a score on the strings. There's only ever one under way.
import ./strings
import ./rules/scores { Cue }

pub type Piece = echo | study

var latest_piece = Piece.echo

pub live playing: Piece? = if perform.running { @latest_piece } else { none }

action perform(cues: List<Cue>) {
  restart if running

  for cue in cues {
    _ = strings.play(cue.gesture)
    if cue.pause > 0ms { await sleep(cue.pause) }
  }
}

// Starts a piece, or stops it if it's the one that's playing.
pub fn toggle(piece: Piece, cues: List<Cue>) {
  if @playing == piece { return perform.stop() }
  @latest_piece = piece
  perform(cues)
}

pub fn stop_echo() {
  if @playing == :echo { perform.stop() }
}

// A button that starts one of the page's own pieces, and stops it again.
import icons { Icon }
import ../performer { Piece }

pub view PlayButton(piece: Piece, label: Str, ...button) {
  <button ...>
    if performer.playing == piece {
      <Icon name={icons.square}/>"Stop"
    } else {
      <Icon name={icons.play}/>{label}
    }
  </button>
}

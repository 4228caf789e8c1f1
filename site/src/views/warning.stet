// Says so when the sound couldn't start.
import ../speaker

const message = "The sound couldn't start. It needs a recent browser, an https address and a "
  + "connection. The next note will try again."

pub view SoundWarning() {
  <div class="room">
    if speaker.is_unavailable { <p class="alert warning" role="alert">{message}</p> }

    // This keeps room for it, so that the qin doesn't move under a finger.
    <p class="alert spacer">{message}</p>
  </div>
}

// The buttons that rename and delete the chosen phrase. A recording may end while their dialogs are
// open, and be chosen, so each remembers which phrase it's about.
import browser
import icons { Icon }
import unicode
import widgets/dialog { Dialog }
import ../library { Entry }
import ../sheet

pub view Editing() {
  var renaming: Entry? = none
  live chosen = library.entries.first_where(entry => sheet.chosen == entry.id)

  <button
    class="ghost small icon"
    aria-label="Rename"
    title="Rename"
    disabled={@chosen is none}
    on.click={@renaming = @chosen}
  >
    <Icon name={icons.pencil}/>
  </button>
  <button
    class="ghost small icon"
    aria-label="Delete"
    title="Delete"
    disabled={@chosen is none}
    on.click={if @chosen is some(entry) { ask_to_delete(entry) }}
  >
    <Icon name={icons.trash}/>
  </button>
  if @renaming is some(entry) {
    <Rename key={entry.id} entry={entry} on.close={@renaming = none}/>
  }
}

action ask_to_delete(entry: Entry) {
  skip if running

  if await dialog.confirm("Delete “{entry.name}”?", accept: "Delete", is_destructive: true) {
    library.delete(entry.id)
  }
}

// No key leaves a dialog, so typing here neither plucks nor moves the hand.
view Rename(entry: Entry, on.close) {
  var typed = entry.name
  live name = unicode.trim(@typed)

  fn save() {
    library.rename(entry.id, @name)
    on.close()
  }

  <Dialog aria-label="Rename the phrase" on.close={on.close()}>
    <form on.submit={save()}>
      <label>
        "Name" <input autofocus autocomplete="off" value={edit @typed} on.mount={element.select()}/>
      </label>
      <footer>
        <button type="button" on.click={on.close()}>"Cancel"</button>
        <button class="primary" disabled={@name.is_empty()}>"Save"</button>
      </footer>
    </form>
  </Dialog>
}

// The phrases that are saved in the browser. Each is a record of its own, so that one tab can't
// overwrite what another has kept, and a damaged one costs no others.
import page
import storage
import ./rules/phrases { Phrase }
import ./rules/shelf { Kept, most_kept, new_kept }

live records = storage.records<Kept>("phrases", shows_notice: false)

pub data Entry { key id: Text, name: Text }

pub live entries: List<Entry> = @records.all.keys()
  .sorted_by(id => (@records.all[id].turn, id))
  .map(id => Entry { id, name: @records.all[id].name })

pub live is_loading = @records.is_loading
pub live is_full = @records.all.size >= most_kept
pub live is_unavailable = @records.is_unavailable
pub live has_failed = @records.has_failed
pub live unreadable_count = @records.unreadable.size

pub fn find(id: Str) -> Kept? { @records.all.get(id) }

// Returns the new phrase's id.
pub fn keep(phrase: Phrase) -> Text {
  id = page.uuid()
  @records.set(id, new_kept(phrase, @records.all.values()))
  id
}

pub fn rename(id: Str, name: Str) { @records.change(id, kept => kept.name = name) }

pub fn delete(id: Str) { @records.remove(id) }

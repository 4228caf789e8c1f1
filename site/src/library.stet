// The phrases that are saved in the browser. Each is a record of its own, so that one tab can't
// overwrite what another has kept, and a damaged one costs no others.
import page
import storage
import ./session
import ./rules/phrases { Phrase }
import ./rules/shelf { Kept, most_kept, new_kept }

live records = storage.records<Kept>(
  "phrases",
  shows_notice: false,
  on.outside_change: session.leave_if_deleted(),
)

pub data Entry { key id: Text, name: Text }

pub live entries: List<Entry> = @records.all.keys()
  .sorted_by(id => (@records.all[id].turn, id))
  .map(id => Entry { id, name: @records.all[id].name })

pub live is_loading = @records.is_loading
pub live is_full = @records.all.size >= most_kept
pub live has_failed = @records.has_failed
pub live unreadable_count = @records.unreadable.size

pub fn find(id: Str) -> Kept? { @records.all.get(id) }

pub fn keep(phrase: Phrase) -> Entry {
  (id, kept) = (page.uuid(), new_kept(phrase, @records.all.values()))
  @records.set(id, kept)
  Entry { id, name: kept.name }
}

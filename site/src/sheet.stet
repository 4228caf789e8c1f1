// The chosen phrase, as it's written out in the chosen color.
import ./finder
import ./library
import ./rules/phrases { PlayedNote }
import ./rules/recoloring { Coloring, recolor }
import ./rules/shelf { Kept }
import ./rules/study { study, study_name }

// The id of a kept phrase, or none for the study.
pub var chosen: Text? = none
pub var coloring = Coloring.as_played

live kept: Kept? = if @chosen is some(id) { library.find(id) } else { none }

// This tab or another may delete the phrase while it's chosen.
pub live is_deleted = @chosen is not none and @kept is none

pub live name: Text = @kept?.name else study_name
pub live notes: List<PlayedNote> = recolor(@kept?.phrase else study, @coloring, finder.tolerance)

pub fn choose(id: Text?) { @chosen = id }

pub fn choose_coloring(next: Coloring) { @coloring = next }

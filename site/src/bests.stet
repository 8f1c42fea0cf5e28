// The fastest tempo at which each rudiment has been drilled cleanly, from each hand.
import json { Json }
import ./drill { Drill }
import ./marks { Marked }
import ./rudiments { Rudiment }
import ./stroke { Hand }
import ./tempo { Tempo }

pub type Bests { fastest: List<Drill> }
pub Bests is Json

pub fn Bests.new() -> Bests { Bests { fastest: [] } }

pub fn Bests.tempo_for(self, rudiment: Rudiment, lead: Hand) -> Tempo? {
  @fastest.first_where(it => it.rudiment == rudiment and it.lead == lead)?.tempo
}

pub fn Bests.record(edit self, finished: Marked) {
  if not finished.is_clean() { return }
  Drill { rudiment, lead, tempo } = finished.drill
  if @fastest.find_where(it => it.rudiment == rudiment and it.lead == lead) is some(i) {
    @fastest[i].tempo = max(@fastest[i].tempo, tempo)
  } else {
    @fastest.push(finished.drill)
  }
}

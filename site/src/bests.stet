// The fastest tempo at which each rudiment has been drilled cleanly, from each hand.
import json { Json }
import ./drill { Drill }
import ./marks { Marked }
import ./rudiments { Rudiment }
import ./stroke { Hand }
import ./tempo { Tempo }

pub type Bests { fastest: List<Drill> }
  // A best tempo never falls.
  claim every method {
    every rudiment: Rudiment {
      every lead: Hand {
        (@tempo_for(rudiment, lead) else 0) >= (old @tempo_for(rudiment, lead) else 0)
      }
    }
  }

pub Bests is Json

pub fn Bests.new() -> Bests { Bests { fastest: [] } }

pub fn Bests.tempo_for(self, rudiment: Rudiment, lead: Hand) -> Tempo? {
  @fastest.first_where(it => it.rudiment == rudiment and it.lead == lead)?.tempo
}

pub fn Bests.record(edit self, finished: Marked) {
  // Only a clean drill changes a best. It raises its own to its tempo, and leaves the others alone.
  claim every rudiment: Rudiment {
    every lead: Hand {
      before = old @tempo_for(rudiment, lead)
      if finished.is_clean()
          and finished.drill.rudiment == rudiment
          and finished.drill.lead == lead {
        @tempo_for(rudiment, lead) == max(before else 0, finished.drill.tempo)
      } else {
        @tempo_for(rudiment, lead) == before
      }
    }
  }

  if not finished.is_clean() { return }
  Drill { rudiment, lead, tempo } = finished.drill
  if @fastest.find_where(it => it.rudiment == rudiment and it.lead == lead) is some(i) {
    @fastest[i].tempo = max(@fastest[i].tempo, tempo)
  } else {
    @fastest.push(finished.drill)
  }
}

// How one ship keeps clear of the others. It only reads their voyages, and changes none.
import ../pilot/passage { Passage }
import ../pilot/schedule { Company }
import ../rules/grid { Cell }
import ../rules/harbor { Harbor }
import ./voyage { Voyage }

// A ship steers round the others. If that would leave it no tide to sail on, it gives way instead.
pub fn round_others(
  own: Voyage,
  take alone: Passage,
  voyages: [Voyage],
  harbor: Harbor,
) -> Passage {
  proved require alone.is_true_of(harbor.bed, harbor.tide, own.draft())

  // Whatever the other ships do, it's barred just as it would be if the pilot ignored them.
  claim if old alone.obstacle is none { result.obstacle is none } else { result == old alone }
  claim result.is_true_of(harbor.bed, harbor.tide, own.draft())
    and result.end() == (old alone).end()

  if alone.obstacle is not none { return alone }

  var crowded = List<Cell>()
  for other in voyages {
    if other.id != own.id { crowded.extend(other.water_in_use(harbor, own.is_seaward())) }
  }

  (from, to) = (alone.steps[0], alone.end())
  detour = passage.ways_to(harbor.bed, harbor.tide, own.draft(), from, [to], crowded)[0]
  if detour.obstacle is none { detour } else { alone.giving_way() }
}

// The other ships that its pilot has to time its passage by.
pub fn company_for(own: Voyage, voyages: [Voyage], harbor: Harbor) -> Company {
  var company = Company {}
  for other in voyages {
    if other.id == own.id or other.is_waiting() { continue }
    company.anchored.extend(other.resting_places(harbor))
    edit plans = if other.is_seaward() == own.is_seaward() {
      company.same_way
    } else {
      company.oncoming
    }

    plans.push(other.plan(harbor))
  }

  company
}

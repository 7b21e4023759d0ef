// Lists the episodes that one name could mean.
import ./guide { Guide }
import ./marked { take_marked }
import ./tokens { tokenize }
import ./verdict { Doubt, Merit, Reading, Verdict, judge }

// An objection keeps the file where it is, however good its readings are.
pub data Readings { all: List<Reading> = [], objection: Doubt? = none }

pub fn Readings.verdict(self) -> Verdict {
  if @objection is some(doubt) { :unsure(doubt) } else { judge(@all) }
}

pub fn read_name(guide: Guide, stem: Str) -> Readings {
  var found = tokenize(stem)
  match take_marked(edit found) {
    none => Readings {}
    some(:too_wide) => Readings { objection: :too_wide }
    some(:span(named)) => {
      span = guide.resolve(named) else return Readings { objection: :not_in_guide(named) }
      Readings { all: [Reading { span, schemes: [:marked], merit: Merit { parts: 1 } }] }
    }
  }
}

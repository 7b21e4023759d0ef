// Lists the episodes that one name could mean.
import ./guide { Guide }
import ./marked { take_marked }
import ./numbers { find_runs }
import ./series { take_series }
import ./span { Span }
import ./tokens { Token, tokenize }
import ./verdict { Doubt, Hit, Merit, Reading, Verdict, judge }

// An objection keeps the file where it is, however good its readings are.
pub data Readings { all: List<Reading> = [], objection: Doubt? = none }

pub fn Readings.verdict(self) -> Verdict {
  if @objection is some(doubt) { :unsure(doubt) } else { judge(@all) }
}

// What one part of a name says.
data Clue { hits: List<Hit> = [], objection: Doubt? = none }

pub fn read_name(guide: Guide, stem: Str) -> Readings {
  var tokens = tokenize(stem)
  take_series(guide, edit tokens)
  number = match take_marked(edit tokens) {
    none => read_bare_numbers(guide, tokens)
    some(:too_wide) => Clue { objection: :too_wide }
    some(:span(named)) => read_marked(guide, named)
  }

  Readings { all: combine(number.hits), objection: number.objection }
}

fn read_marked(guide: Guide, named: Span) -> Clue {
  span = guide.resolve(named) else return Clue { objection: :not_in_guide(named) }
  Clue { hits: [Hit { span, scheme: :marked }] }
}

fn read_bare_numbers(guide: Guide, tokens: [Token]) -> Clue {
  runs = find_runs(tokens)
  var clue = Clue {}
  for run in runs {
    hits = run.hits(guide)
    if hits.is_empty() and run.is_too_wide() { clue.objection = :too_wide }
    clue.hits += hits
  }

  if runs.size > 1 {
    for edit hit in clue.hits { hit.doubt = :several_numbers }
  }

  clue
}

// Makes one reading for each span, from all the hits that point to it.
fn combine(hits: [Hit]) -> List<Reading> {
  hits.group_by(hit => hit.span).map((span, agreeing) => Reading {
    span,
    schemes: Set.of(agreeing.map(hit => hit.scheme)).keys(),
    merit: Merit { parts: 1 },
    doubt: agreeing[0].doubt,
  })
}

// Which untried pairs would help to show whose fault a failure is. Rounds are published, so this
// goes only by what everyone can see, and never by the step that failed.
import ../share/progress { Progress }
import ../share/sides { Pair }

// The result that scores for a pairing now.
pub data Verdict { pair: Pair, is_pass: Bool, settled_at: Moment }

pub fn verdict(pair: Pair, progress: Progress) -> Verdict? {
  Verdict { pair, is_pass: progress.outcome is :passed, settled_at: try progress.settled_at }
}

// `suspect` failed in `failure`, and nothing says yet which of that pair is at fault.
pub data Doubt { suspect: Text, failure: Pair }

// A machine's recent failures are those that were settled strictly after its latest pass.
data Form { has_pass: Bool, recent_failures: List<Pair> }

fn form_of(verdicts: [Verdict], code: Str) -> Form {
  own = verdicts.filter(it => it.pair.has(code))
  last_pass = own.filter(it => it.is_pass).map(it => it.settled_at).max()
  recent = own.filter(it => not it.is_pass and (last_pass.map(at => it.settled_at > at) else true))
  Form { has_pass: last_pass is not none, recent_failures: recent.map(it => it.pair) }
}

// The machines that are due a cross-check, by code, and those that are fit to be checked against.
pub type Survey { doubts: Map<Text, Doubt> = Map(), references: Set<Text> = Set() }

pub fn survey(verdicts: [Verdict], codes: [Text]) -> Survey {
  var found = Survey {}
  for code in codes {
    form = form_of(verdicts, code)
    if form.has_pass and form.recent_failures.is_empty() { found.references.add(code) }
    [failure] = form.recent_failures else continue
    if form_of(verdicts, failure.partner_of(code)).recent_failures.size < 2 {
      found.doubts[code] = Doubt { suspect: code, failure }
    }
  }

  found
}

// Returns the doubt that trying this pair would help to settle, if there is one.
pub fn Survey.doubt_for(self, untried: Pair) -> Doubt? {
  if @references.has(untried.charger) { return @doubts.get(untried.vehicle) }
  if @references.has(untried.vehicle) { @doubts.get(untried.charger) } else { none }
}

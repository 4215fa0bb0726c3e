// Writes the results of a run.
import ./matching { Verdict }

// The matched clicks, then the late ones, and then those with no display. The order doesn't depend
// on when the verdicts came, so the reports of two runs can be compared.
pub type Report { pub readonly verdicts: List<Verdict> }
  claim every at in 1..@verdicts.size { may_precede(@verdicts[at - 1], @verdicts[at]) }

spec fn may_precede(a: Verdict, b: Verdict) -> Bool {
  if a.outcome != b.outcome { return a.outcome == :matched or b.outcome == :no_display }
  a.click.time < b.click.time or (a.click.time == b.click.time and a.click.id <= b.click.id)
}

pub fn Report.new(take verdicts: List<Verdict>) -> Report {
  // No verdict is lost, repeated or changed.
  claim is_permutation(result.verdicts, verdicts)

  verdicts.sort_by(verdict => (Int(verdict.outcome), verdict.click.time, verdict.click.id[..]))
  Report { verdicts }
}

pub spec fn line_of(verdict: Verdict) -> [u8] {
  "{verdict.outcome.word} {verdict.click.id} {verdict.click.display_id}\n".bytes
}

pub fn Report.lines(self) -> Text {
  // There's one line for each verdict, and nothing else.
  claim result.bytes == @verdicts.flat_map(verdict => line_of(verdict))

  var text = ""
  for verdict in @verdicts {
    text.add("{verdict.outcome.word} {verdict.click.id} {verdict.click.display_id}\n")
  }

  text
}

// Writes the results of a run.
import ./matching { Verdict }

// Lists the matched clicks, then the late ones, and then those with no display. The order doesn't
// depend on when the verdicts came, so the reports of two runs can be compared as text.
pub fn of_verdicts(take verdicts: List<Verdict>) -> Text {
  verdicts.sort_by(verdict => (Int(verdict.outcome), verdict.click.time, verdict.click.id[..]))
  var text = ""
  for verdict in verdicts {
    text.add("{verdict.outcome.word} {verdict.click.id} {verdict.click.display_id}\n")
  }

  text
}

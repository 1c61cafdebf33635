// Which flaws keep turning up, and what they cost.
import ../share/figures { Finding, Flaw }
import ./melt { Melt }

pub data FlawCount { key flaw: Flaw, castings: Int, failures: Int, repair_minutes: Int }

// Lists the flaws in the chosen crews' parts, commonest first. A casting that has several flaws
// counts in full under each.
pub fn count_in(melts: [Melt], is_chosen: fn(Str) -> Bool) -> List<FlawCount> {
  findings = melts.flat_map(saved => {
    chosen = saved.parts.map(part => is_chosen(part.crew_id))
    saved.figures.castings.values()
      .filter_map(it => if chosen[it.part] { it.finding } else { none })
  })

  Flaw.all
    .map(flaw => count(flaw, findings))
    .filter(it => it.castings > 0)
    .sorted_by(it => (-it.castings, -it.repair_minutes))
}

fn count(flaw: Flaw, findings: [Finding]) -> FlawCount {
  flawed = findings.filter(finding => finding.flaws.has(flaw))
  FlawCount {
    flaw,
    castings: flawed.size,
    failures: flawed.count(finding => finding.verdict is :failed),
    repair_minutes: flawed.sum(finding => finding.repair_minutes),
  }
}

// Gathers all that the report has to say of each section.
import ./analysis { Analysis }
import ./gain { Arms, Estimate, estimates_of }
import ./sections { Scope, Section, sections_of }
import ./summary { Summary }
import ./verdict { Verdict, verdicts_of }

// One section's results. The verdict goes by bottleneck time, and only --gain gives an estimate.
pub data Finding { scope: Scope, summary: Summary, verdict: Verdict, estimate: Estimate? }

// Where this section would put one more arm.
pub fn Finding.advice(self) -> Verdict { @estimate?.advice else @verdict }

// Returns the finding for all products and shifts, whose advice heads the report.
pub fn overall(findings: [Finding]) -> read Finding { findings[0] }

// The arms are given only with --gain.
pub fn findings_of(analysis: Analysis, arms: List<Arms>?) -> List<Finding> {
  sections = sections_of(analysis)
  verdicts = verdicts_of(analysis.grid, sections)
  estimates = arms.map(counts => estimates_of(analysis.grid, sections, counts)) else []
  var findings = List<Finding>()
  for index, section in take sections {
    Section { scope, summary, .. } = take section
    findings.push(Finding { scope, summary, verdict: verdicts[index], estimate: none })
  }

  for index, estimate in take estimates { findings[index].estimate = estimate }
  findings
}

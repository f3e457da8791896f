// Tells a route as the few source lines where it turns.
import ./findings { Finding }
import ./flow { Flow }
import ./wording { Remark }

pub fn tell(flow: Flow, lines: [Text], finding: Finding) -> List<Remark> {
  steps = finding.route.steps
  var remarks = List<Remark>()
  for count in 1..=steps.size {
    remark = wording.remark(flow, lines, finding.variable, steps[..count]) else continue

    // A pattern is tested in several pieces, and only the last one's outcome counts.
    is_partial = remarks.last() == Remark { line: remark.line, text: "the pattern matches" }
    if is_partial and remark.text.starts_with("the pattern") { _ = remarks.pop() }
    remarks.push(remark)
  }

  verb = if flow.nodes[finding.route.end].action is :delete(_) { "deleted" } else { "read" }
  name = flow.variables[finding.variable].name
  remarks.push(Remark { line: finding.span.line, text: "'{name}' is {verb}, but has no value" })
  remarks
}

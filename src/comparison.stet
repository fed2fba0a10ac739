// The whole comparison, from two revisions to a report that has been checked.
import ./audit
import ./changes
import ./intake { Pair }
import ./report { Report }

pub fn compare(take pair: Pair) -> Report {
  // No report is returned unless it was found to give the new text.
  claim if succeeds { last rebuilds returned true }

  var Pair { before, after, census, old_print, new_print } = take pair
  found = changes.list(edit before, edit after, census)
  report = Report(old_print, new_print, before, after, found)
  if not rebuilds(report) { panic("the report doesn't give the new text") }
  report
}

fn rebuilds(report: Report) -> Bool {
  Report { before, after, old_print, new_print, .. } = report
  audit.is_right(
    before,
    after,
    old_print,
    new_print,
    report.part_count(),
    index => report.part(index),
  )
}

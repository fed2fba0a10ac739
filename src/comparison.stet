// The whole comparison, from two revisions to a report that has been checked.
import cores
import ./audit
import ./changes
import ./format
import ./intake { Pair }
import ./output { Output }
import ./report { Report }

pub fn compare(take pair: Pair, by_clause: Bool) -> Report {
  proved require pair.is_of(pair.before.text, pair.after.text)
  claim if succeeds {
    format.applied(pair.before.text, result.text()) == pair.after.text
  }

  claim if succeeds {
    result.before.text == pair.before.text and result.after.text == pair.after.text
  }

  var Pair { before, after, census, old_print, new_print } = take pair
  (found, renumbering) = changes.list(edit before, edit after, census, by_clause)
  if not audit.has_true_labels(found, before, after) { panic("what's called moved was edited") }
  if not audit.has_true_renumberings(found, renumbering, before, after) {
    panic("what's called renumbered was edited")
  }

  report = Report(old_print, new_print, before, after, found, renumbering)
  if not (rebuilds(report) catch _ { false }) { panic("the report doesn't give the new text") }
  report
}

fn rebuilds(report: Report) -> Bool {
  proved require report.old_print.bytes == report.after.old_text
  proved require report.new_print.bytes == report.after.text
  claim if succeeds and result {
    format.applied(report.after.old_text, report.text()) == report.after.text
  }

  Report { after, old_print, new_print, .. } = report
  (all, _count) = audit.read_all(after, old_print, report.part_count(), index => report.part(index))

  // An invariant can't name what a fold adds to, so the prover takes one from this.
  prove _count <= report.part_count() and all.source == report.text_before(_count)
  audit.gives(all, after, new_print)
}

// The report was written to be checked, but not kept. Writing it again is as quick as keeping it,
// since only one core at a time can print.
pub fn print(report: Report) -> Output {
  claim if succeeds { result.bytes == report.text() }

  cores.fold(
    List.filled_by(report.part_count(), index => index),
    :in_order,
    Output(),
    index => report.part(index),
    (edit output, take part) => output.print(part),
  )
}

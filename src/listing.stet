// The queue as a person reads it.
import ./jobs { Job, Queue }

pub fn describe(queue: Queue) -> Text {
  left = queue.without_finished_jobs().jobs.sorted_by(job => job.rank())
  if left.is_empty() { "the queue is empty\n" } else { left.map(describe_job).join("") }
}

fn describe_job(job: Job) -> Text {
  mark = if job.rush { ", rush" } else { "" }
  var text = "job {job.id} {job.name} {job.paper}: {job.waiting} of {job.ordered} to plot{mark}\n"
  for sheet in job.unconfirmed {
    remark = if sheet.cut is some(:despite_done) { ", pattern cut short" } else { "" }
    text.add("  and 1 UNCONFIRMED on {sheet.plotter}, ticket {sheet.ticket}{remark}\n")
  }

  match job.reason {
    none => {}
    some(:fits_no_plotter) => text.add("  held: no plotter takes {job.paper} paper\n")
    some(:plotters_failed(why)) => text.add("  held: {why}\n")
  }

  text
}

// The lines that a drain prints on standard error as it goes.
import io
import ./dispatch { Sheet }
import ./plotters { Plotter }
import ./protocol { Answer }

pub fn report_answer(plotter: Plotter, sheet: Sheet, answer: Answer, is_cut_short: Bool) {
  news = match answer {
    :done if is_cut_short =>
      "said DONE without the whole pattern, so ticket {sheet.ticket} stays unconfirmed"
    :done => "plotted a sheet"
    :failed(_) => "didn't plot a sheet"
    :rejected(why) => "won't plot it: {why}"
    :unknown => "can't tell whether it plotted ticket {sheet.ticket}"
  }

  report_on_job(plotter, sheet, news)
}

pub fn report_set_aside(plotter: Plotter, sheet: Sheet) {
  report_on_job(plotter, sheet, "set aside for the rest of this run")
}

fn report_on_job(plotter: Plotter, sheet: Sheet, news: Str) {
  io.print_error("{plotter.name}: job {sheet.job} {sheet.name}: {news}")
}

pub fn report_failure(plotter: Plotter, why: Str) { io.print_error("{plotter.name}: {why}") }

pub fn report_left_out(plotter: Plotter) {
  io.print_error("{plotter.name}: left out for the rest of this run")
}

pub fn report_halt(why: Str) {
  io.print_error("can't save the queue, so each plotter stops after its current sheet: {why}")
}

# Notes

## Open questions about the spec
- **May several plotters work on one job?** Taken as yes, since otherwise one large job would leave
  all but one plotter idle. A job is "under way" once this run has sent one of its sheets.
- **Is a sheet that's never confirmed "still unplotted"?** Nobody can know, so it's counted neither
  way. It stays in the queue, flagged, until its plotter or a person says what became of it.
- **What does "can take its paper size" mean?** Taken as: the paper is no larger than the plotter's
  largest, either way round. Plotters have no smallest size.

## Rules that must always hold
1. No paper is wasted: a sheet that was plotted, or may have been, is never sent again.
2. No kit is short: a sheet leaves the queue only when it's known to be plotted, so after a stop the
   queue lists exactly the sheets that are left.
3. A job only goes to a plotter that can take its paper. One that fits none stays queued, with a
   reason.
4. After one interrupt, the jobs under way finish and no other job starts.
5. After a second interrupt, each plotter finishes its current sheet and gets no other.
6. A silent or broken plotter is tried a limited number of times, and doesn't hold up the others.

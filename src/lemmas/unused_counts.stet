// Why a line whose unused pages make one run has that run's length as their count.
part of notes

pub proof fn counts_one_run(mappings: [Mapping], line: Declaration, run: PageRange, end: Page) {
  require line.pages.first <= run.first, line.pages.first <= end
  require every page in line.pages.first..end { is_used(mappings, line, page) != run.has(page) }
  claim range_list(line.pages.first, end).count(page => not is_used(mappings, line, page))
    == max(min(end, run.end) - run.first, 0)

  if line.pages.first < end { counts_one_run(mappings, line, run, end - 1) }
}

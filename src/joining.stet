// Runs a join to its end, with a commit for each step, so that another run can take it up.
import ./catalog { Join, Name, Query }
import ./data_files { DataFolder, FileNumber }
import ./slice_join
import ./store { Store }

pub fn run(edit opened: Store, name: Name, query: Query) {
  if opened.catalog.needs_fresh_start(name, query) {
    opened.commit((edit catalog, _) => catalog.start_join(name, query))
  }

  while not opened.catalog.joins[name].progress.is_finished() {
    opened.commit((edit catalog, files) => {
      file = catalog.new_file_number()
      take_step(edit catalog.joins[name], files, file)
    })
  }
}

fn take_step(edit join: Join, files: DataFolder, file: FileNumber) {
  work = join.progress.next_work()
  join.progress.finish_next(slice_join.join(work, join.query, files, file))
}

// Runs a join to its end, with a commit for each step, so that another run can take it up.
import ./catalog { Join, Name, Query }
import ./data_files { DataFolder, FileNumber }
import ./progress { Progress, SliceSize }
import ./slice_join
import ./splitting
import ./store { Store }

// Commits a new join, unless there's one to carry on with.
pub fn begin(edit opened: Store, name: Name, query: Query) {
  if opened.catalog.needs_fresh_start(name, query) {
    opened.commit((edit catalog, _) => catalog.start_join(name, query))
  }
}

// Finishes a join that has begun.
pub fn run(edit opened: Store, name: Name, slice_size: SliceSize) {
  claim if succeeds {
    opened.catalog.joins.get(name) is some(join) and join.progress.is_finished()
  }

  claim before take_step(_, size, _, _) { size == slice_size }

  while not opened.catalog.joins[name].progress.is_finished() {
    opened.commit((edit catalog, files) => {
      file = catalog.new_file_number()
      take_step(edit catalog.joins[name], slice_size, files, file)
    })
  }
}

// Splits the next slice or joins it. Either way, what's written goes in `file`.
fn take_step(edit join: Join, slice_size: SliceSize, files: DataFolder, file: FileNumber) {
  // A slice counts as finished only with the outcome of joining all that it was given.
  claim before Progress.finish_next(_, outcome) {
    any slice_join.join(work, query, positions, _, _, _) returned made {
      made == outcome
        and work == (old join).progress.next_work()
        and query == (old join).query
        and positions == (old join).matched_positions()
    }
  }

  // Only a slice that's overfull is ever split.
  claim before splitting.Plan.write(_, _, _, _) {
    (old join).progress.next_work().load() > slice_size
  }

  claim before Progress.try_split_next(_, _, size) { size == slice_size }

  // A split that's accepted is always written, and one that's turned down never is.
  claim before splitting.Plan.write(_, _, _, _) { Progress.try_split_next returned true }
  claim if succeeds {
    after Progress.try_split_next(_, _, _) returned true {
      splitting.Plan.write returned _ and Progress.finish_next never called
    }
  }

  work = join.progress.next_work()
  if work.load() > slice_size and work.has_every_table(join.query.tables.size) {
    plan = splitting.plan(work, join.query.min_length, slice_size, files, file)
    if join.progress.try_split_next(plan.split(), slice_size) {
      plan.write(work, join.query.min_length, files)
      return
    }
  }

  positions = join.matched_positions()
  join.progress.finish_next(slice_join.join(work, join.query, positions, slice_size, files, file))
}

// A store is a folder with a catalog and the data files that it names.
//
// A change writes new data files, syncs them and then replaces the catalog, so a crash leaves at
// most some files that nothing names. The next writer removes those.
import bytes
import io
import ./catalog { Catalog }
import ./data_files { DataFolder }
import ./frames
import ./problems { Problem }
import ./store_folder { StoreFolder }

const catalog_seed: u32 = 0  // The catalog is one frame, with only one place to be.

// A store that this run alone may change.
pub type Store { folder: StoreFolder, writer_lock: io.Lock, pub readonly catalog: Catalog }

// Makes an empty store, unless the folder has one already.
pub fn create(path: Path) {
  claim before save_catalog(_, _) {
    last StoreFolder.read_catalog_file returned none and has_data returned false
  }

  claim if succeeds { save_catalog returned _ or try_read_catalog returned some(_) }

  var opened = StoreFolder(path, io.Folder.open_or_create(path))
  opened.watch_for_removal((edit folder) => {
    _lock = folder.top.lock()
    found = try_read_catalog(edit folder)
    folder.fail_if_replaced()
    folder.top.make_folders(folder.data_name)
    if found is not none { return }

    // With an empty catalog, the next writer would remove all that's left of the data.
    if has_data(edit folder) { fail damaged_catalog(folder) }
    save_catalog(edit folder, Catalog {})
  })
}

fn open_to_read(path: Path) -> StoreFolder {
  top = io.Folder.open_to_read(path) catch io.Error { reason: :missing, .. } {
    fail no_store("{path}")
  }

  StoreFolder(path, top)
}

// The latest committed catalog. This doesn't wait for a writer.
pub fn latest_catalog(path: Path) -> Catalog {
  var folder = open_to_read(path)
  read_catalog(edit folder)
}

fn read_catalog(edit folder: StoreFolder) -> Catalog {
  try_read_catalog(edit folder) else fail missing_catalog(edit folder)
}

fn try_read_catalog(edit folder: StoreFolder) -> Catalog? {
  // Nobody is given a catalog that a power cut could take back.
  claim if succeeds and result is not none {
    after StoreFolder.read_catalog_file(_) returned _ {
      any io.Folder.sync(synced, name) returned _ { identical(synced, folder.top) and name == "" }
    }
  }

  saved = try folder.read_catalog_file()

  // Its writer may have been killed before it was durable, or may not have got that far yet.
  folder.top.sync()
  body = frames.body_of(saved, catalog_seed) else fail damaged_catalog(folder)
  bytes.try_decode<Catalog>(body) else fail damaged_catalog(folder)
}

// Passes on the latest committed catalog, whose files stay in place until `use` returns.
pub fn with_snapshot<E>(path: Path, use: fn(Catalog, DataFolder) fails E) {
  var folder = open_to_read(path)

  // Only the catalog says whether there's a store. A missing data folder is damage.
  if not folder.top.exists(folder.catalog_name) { fail missing_catalog(edit folder) }
  _reader_lock = folder.with_data(files => files.folder.lock(shared: true))
  catalog = read_catalog(edit folder)
  folder.with_data(files => use(catalog, files))
}

fn has_data(edit folder: StoreFolder) -> Bool {
  claim if succeeds and not result {
    io.Folder.exists(path: folder.data_name) returned false
      or any DataFolder.list(_) returned found { found.is_empty() }
  }

  if not folder.top.exists(folder.data_name) { return false }
  folder.with_data(files => not files.list().is_empty())
}

fn missing_catalog(edit folder: StoreFolder) -> Problem {
  if has_data(edit folder) { damaged_catalog(folder) } else { no_store(folder.top.name) }
}

fn damaged_catalog(folder: StoreFolder) -> Problem { :damaged(folder.top.name_of("catalog")) }

fn no_store(name: Str) -> Problem { :refused("there's no store in {name}: run init first") }

fn save_catalog(edit folder: StoreFolder, catalog: Catalog) {
  claim if succeeds { StoreFolder.replace_catalog_file returned _ }

  var frame = List<u8>()
  frames.put(edit frame, bytes.encode(catalog), catalog_seed)
  folder.replace_catalog_file(frame)
}

// Waits for any other writer to finish, and clears up after one that crashed.
pub fn open_to_change(path: Path) -> Store {
  // It removes only what the catalog doesn't need, having read that under a lock and
  // made it durable.
  claim before read_catalog(_) { io.Folder.lock(shared: false) returned _ }
  claim before DataFolder.remove(_, file) {
    io.Folder.sync(path: "") returned _
      and last read_catalog(_) returned found
      and not found.needs(file)
  }

  claim if succeeds {
    last read_catalog(_) returned found and identical(result.catalog, found)
  }

  top = io.Folder.open_to_edit(path) catch io.Error { reason: :missing, .. } {
    fail no_store("{path}")
  }

  var opened = StoreFolder(path, top)
  (writer_lock, catalog) = opened.watch_for_removal((edit folder) => {
    (lock, latest) = wait_for_lock(edit folder)
    remove_unused_files(edit folder, latest)
    (lock, latest)
  })

  Store { folder: opened, writer_lock, catalog }
}

// Returns the writer's lock and the latest catalog. Other commands may commit during the wait, so a
// catalog that has changed only shows a restore if no commits could have led to it.
fn wait_for_lock(edit folder: StoreFolder) -> (io.Lock, Catalog) {
  earlier = try_read_catalog(edit folder)
  lock = folder.top.lock()
  latest = read_catalog(edit folder)
  folder.fail_if_replaced()
  if earlier is some(first) and not latest.could_follow(first) { fail folder.replaced() }
  (lock, latest)
}

// Commits whatever `change` does to the catalog, or nothing if it fails.
pub fn Store.commit<E>(edit self, change: fn(edit Catalog, DataFolder) fails E) {
  // A file that was needed is removed only once a catalog that doesn't need it has been saved.
  claim before DataFolder.remove(_, file) {
    if save_catalog called {
      last save_catalog(_, saved) returned _ and not saved.needs(file)
    } else {
      not (old @catalog).needs(file)
    }
  }

  claim if succeeds {
    last save_catalog(place, saved) returned _
      and identical(place.top, @folder.top)
      and identical(@catalog, saved)
  }

  var changed = copy @catalog
  @folder.with_data(files => change(edit changed, files)) catch e {
    @abandon_change()
    fail e
  }

  @folder.watch_for_removal((edit folder) => {
    save_catalog(edit folder, changed)
    @catalog = changed
    remove_unused_files(edit folder, @catalog)
  })
}

// Clears up after a change that failed, since the disk may be full of what it wrote. If that can't
// be done, the next writer tries. This fails only for a restore, which the change may have taken
// for damage.
fn Store.abandon_change(edit self) {
  @folder.fail_if_replaced() catch io.Error(_) {}
  remove_unused_files(edit @folder, @catalog) catch _ {}
}

fn remove_unused_files(edit folder: StoreFolder, catalog: Catalog) {
  claim before DataFolder.remove(_, file) {
    io.Folder.lock(shared: false) returned _ and not catalog.needs(file)
  }

  folder.with_data(files => {
    // A reader may be using files that an earlier catalog named, so leave those to a later commit.
    _no_readers = files.folder.lock(wait: 0s) catch io.Error { reason: :busy, .. } { return }
    in_use = catalog.files_in_use()
    for file in files.list() {
      if not in_use.has(file) { files.remove(file) }
    }
  })
}

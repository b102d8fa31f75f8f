// The new folder that the results go in. It appears with both files or not at all, and never
// replaces anything.
import file_trees
import system
import ./results { Results }

// The files are private, as a browser's own bookmarks are.
const options = system.TreeOptions { max_total_bytes: Size.largest() }

pub fn save(folder: Path, finished: Results) {
  file_trees.save_tree_with(folder, options, (edit tree) => {
    tree.add_file(results.collection_name, add => add(finished.collection))
    tree.add_file(results.record_name, add => add(finished.record))
  })
}

type Rehearsed {}

// Begins a save and abandons it, so that the user hears of a bad folder before she does the work.
pub fn rehearse(folder: Path) {
  file_trees.save_tree_with(
    folder,
    options,
    (edit _tree) => fail Rehearsed {},
  ) catch Rehearsed(_) {}
}

// One pass over the folders. It records what's there, and judges no job.
import io
import ./corrections
import ./links
import ./locks { FileId }
import ./open_files
import ./passes { FolderScan, Pass, PassResult }
import ./processes
import ./visit { Context, Listing }

// What the pass has found so far.
type Walk { visited: Set<FileId> = Set(), folders: Pass = Map(), links: List<Text> = [] }

fn Walk.scan_tree(edit self, folder: io.Folder, context: Context) fails io.Error {
  // A folder that's reached twice isn't a duplicate of itself.
  stat = folder.stat() else fail folder.error("", :missing)
  if @visited.has(FileId.of_stat(stat)) { return }
  @visited.add(FileId.of_stat(stat))

  Listing { seen, subfolders, links: found_links } = visit.scan_folder(folder, stat, context)
  if seen != FolderScan {} { @folders[folder.name] = seen }
  @links.extend(found_links)
  for name in subfolders {
    @scan_tree(folder.subfolder(name), context) catch error {
      @folders.get_or_insert(folder.name_of(name), FolderScan {}).add_error(error)
    }
  }
}

fn read_context(reads_lines: Bool) -> Context {
  listed = locks.read_list()
  descriptors = open_files.all_locked_descriptors()
  alive = Set.of(listed.held.filter_map(lock => lock.taker))
    .filter(id => processes.is_another_live_process(id))
  Context {
    locks: listed.with_holders(descriptors.map(descriptor => descriptor.holder), alive),
    inner_ids: processes.read_inner_ids(),
    deleted_locks: open_files.deleted_locks(descriptors),
    mounts: locks.read_mounts(),
    reads_lines,
  }
}

// Fails without the lock list, the mount table or readlink. Any error in a folder is recorded.
// Without `reads_lines`, queues and results are opened like any file, but their lines aren't read.
pub fn make_pass(roots: [Path], reads_lines: Bool = true) -> PassResult {
  claim if succeeds { corrections.invents_no_job(result.folders) }

  context = read_context(reads_lines)
  var walk = Walk {}
  for root in roots {
    walk.scan_tree(io.Folder.open_to_read(root), context) catch error {
      // Unlike a subfolder, a root is missed if it has gone.
      walk.folders.get_or_insert(error.path, FolderScan {}).errors.push(error)
    }
  }

  corrections.rule_out_copies(edit walk.folders)
  skipped_links = walk.links.filter(link => links.may_hide_folder(link, walk.visited))
  PassResult { folders: corrections.reassign_damaged(walk.folders), skipped_links }
}

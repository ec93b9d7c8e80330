// Tells whether a link, which the survey doesn't follow, may lead to a folder that it has missed.
import file_details
import io
import system
import ./locks { FileId }

// The target is only looked up. With the dot, that stops short of any file that isn't a folder.
pub fn may_hide_folder(link: Str, visited: Set<FileId>) -> Bool {
  target = io.stat(system.any_path("{link}/.")) catch error { return not is_link_loop(link, error) }
  target is some(stat) and not visited.has(FileId.of_stat(stat))
}

// A path that's too long fails just as a loop does, but then the link itself can't be looked up.
fn is_link_loop(link: Str, error: io.Error) -> Bool {
  own = file_details.metadata(system.any_path(link), follow: false) catch _ { return false }
  error.reason is :invalid and own is not none
}

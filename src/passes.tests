test "a file that has gone since the listing doesn't make its folder incomplete" {
  var seen = FolderScan {}
  seen.add_error(io.Error { path: "work/a/p9941.write", reason: :missing })
  expect seen.is_complete()
}

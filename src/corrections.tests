import exec { FakeExec, FakeStreams, Scripts }
import io
import system { FakeDisk }
import ./samples { lucas_lehmer_file }
import ./scan

with Fs, Disk, FileInfo, FileControl = FakeDisk.new()
with Exec, Scripts = FakeExec.new(), Net = FakeStreams.new()

type Digit = u32 where it < 3

// `settings` are the base and residue type in the header. With none, the test is Lucas-Lehmer.
data SavedTest { folder: Digit, is_mersenne: Bool, settings: (Digit, Digit)?, is_damaged: Bool }

fn SavedTest.job(self) -> Job {
  (base, residue_type) = @settings
    else return Job { candidate: samples.mersenne(521), test: :lucas_lehmer }
  Job {
    candidate: Candidate { k: 1, b: 2, n: 521, c: if @is_mersenne { -1 } else { 1 } },
    test: :prp(base, residue_type),
  }
}

fn SavedTest.contents(self) -> List<u8> {
  var file = match @job().test {
    :prp(base, residue_type) => samples.prp_file(@job().candidate, 5, base, residue_type)
    :lucas_lehmer => lucas_lehmer_file(521, 5)
  }

  if @is_damaged { file[48] ^= 1 }
  file
}

test "the job that each checkpoint belongs to matches a simple model" (files: List<SavedTest>) {
  found = files.sorted_by(file => file.folder)
  Fs.write_file("/proc/locks", "")
  Fs.write_file("/proc/self/mountinfo", "")
  io.make_folders("tests")
  for index, file in found {
    Fs.write_file("tests/{file.folder}/save{index.zero_pad(9)}", file.contents())
  }

  valid =
    found.filter(file => file.settings is not none and not file.is_damaged).map(file => file.job())
  expected = found.map(file => {
    own = file.job()
    if file.settings is none or valid.has(own) { return own }
    valid.first_where(job => job.candidate == own.candidate) else own
  })

  recorded = scan.make_pass(["tests"]).folders.values().flat_map(folder => folder.checkpoints)
  expect recorded.map(file => file.checkpoint.job) == expected
  expect recorded.map(file => file.iteration() is none) == found.map(file => file.is_damaged)
}

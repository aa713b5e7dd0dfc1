import system { FakeDisk }

test "a hidden name is told from those that only look like one" {
  for tag in ["f675fa3f71bb6031", "f675fa3f71bb6031-2", "8559f87e1250d8e7-1000"] {
    expect is_hidden_name(".poster.ppm.{tag}.saving~", "poster.ppm")
  }

  for tag in ["", "notes", "f675fa3f71bb603", "f675fa3f71bb6031-", "f675fa3f71bb6031-old"] {
    expect not is_hidden_name(".poster.ppm.{tag}.saving~", "poster.ppm")
  }

  for start in ["poster.ppm", ".Poster.ppm", ".poster", ".poster.ppm.ppm", "..poster.ppm", "."] {
    expect not is_hidden_name("{start}.f675fa3f71bb6031.saving~", "poster.ppm")
  }

  expect not is_hidden_name(".poster.ppm.f675fa3f71bb6031.saving~.ppm", "poster.ppm")
}

const hidden = ".poster.ppm.f675fa3f71bb6031-2.saving~"

with Fs, Disk, FileInfo, FileControl = FakeDisk.new()

test "a hidden file is only removed if the disk says that nobody has locked it" {
  Fs.files[hidden] = [1]
  Disk.lock.answer_next(:failed(each(:busy, :unsupported)))
  remove_for("poster.ppm")
  expect Fs.files.has(hidden)

  remove_for("poster.ppm")
  expect not Fs.files.has(hidden)
}

test "a hidden file stays if its name has gone to another file since it was opened" {
  Fs.files[hidden] = [1]
  Fs.files["poster.ppm"] = [2]
  Disk.stat_file.answer_next(:ok(io.stat("poster.ppm") else panic("no picture")))
  remove_for("poster.ppm")
  expect Fs.files.has(hidden)
}

test "one that can't be removed doesn't keep the others" {
  io.make_folders(".poster.ppm.f675fa3f71bb6031-10.saving~")
  Fs.files[hidden] = [1]
  remove_for("poster.ppm")
  expect not Fs.files.has(hidden)
}

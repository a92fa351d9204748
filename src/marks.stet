// A log can't show that it has lost its end, or that it's out of date. So a second file keeps a
// mark of how far it has got. The mark is written once the log is durable, and before anyone is
// told that their score is saved, so a crash can leave it behind the log but never ahead.
//
// The file is written in place, which takes one sync. Its first and last sectors are slots, and a
// write goes over the older one, so that tearing it leaves the other. The sector between them is
// never written again, so no crash can spoil it, while damage that spans both slots does. They're
// all in one disk block, so each write also mends an earlier one whose sync failed.
import bytes { Bytes }
import crc
import io
import ./drafts
import ./frames { Address, Damaged }
import ./links

pub const file_name = "log-mark"

const sector_size = 512
const file_size = 3 * sector_size

// A point in the log of this generation. `checksum` covers its manifest and that many batches.
pub data Mark { generation: Int, batch_count: Size, checksum: u64 }

pub Mark is Bytes { is_saved = true }
pub Mark is Ordered

// This comes before any log. It's all that a `create` leaves if it's stopped before saving one.
pub const blank = Mark { generation: -1, batch_count: 0, checksum: 0 }

pub fn Mark.at_start(generation: Int, manifest_frame: [u8]) -> Mark {
  Mark { generation, batch_count: 0, checksum: crc.crc64(0, manifest_frame) }
}

pub fn Mark.after_batch(self, frame: [u8]) -> Mark {
  Mark { ..self, batch_count: @batch_count + 1, checksum: crc.crc64(@checksum, frame) }
}

// Returns none if there's no such file, as on a board that an earlier release saved.
pub fn read(folder: io.Folder) -> Mark? {
  (first, second) = try links.read_own(folder, file_name, read_slots)
  max(first, second)
}

// Saves a whole new file.
pub fn start(folder: io.Folder, mark: Mark) {
  drafts.save(folder, file_name, concat([sector(mark, 0), sector(blank, 1), sector(mark, 2)]))
}

// The log has to be durable as far as `mark`, and the caller has to have locked out other writers.
pub fn write(folder: io.Folder, mark: Mark) {
  claim if succeeds {
    drafts.save returned _ or (io.File.write_at returned _ and io.File.sync returned _)
  }

  claim before io.File.sync(_) { io.File.write_at returned _ }

  file = folder.open_to_write(file_name, create: false) catch io.Error { reason: :missing, .. } {
    return start(folder, mark)
  }

  if links.is_shared(file) { return start(folder, mark) }

  // Even a mark that's there already is written, since it may read back after a failed sync.
  (first, second) = read_slots(file)
  older = if first <= second { 0 } else { 2 }
  file.write_at(older * sector_size, sector(mark, older))
  file.sync()
}

// A slot that's torn, or is being written just now, counts as blank.
fn read_slots(file: io.File) -> (Mark, Mark) {
  if file.size() == file_size
      and file.read_exact(0, file_size) is some(contents)
      and mark_in(contents, 1) is not none {
    return (mark_in(contents, 0) else blank, mark_in(contents, 2) else blank)
  }

  fail Damaged { file: file.name, problem: "it's been cut or written over" }
}

fn mark_in(contents: [u8], index: Int) -> Mark? {
  bytes.try_decode<Mark>(try frames.unseal(contents[index * sector_size..], address(index)))
}

fn sector(mark: Mark, index: Int) -> List<u8> {
  var frame = frames.seal(bytes.encode(mark), address(index))
  frame.grow_to(sector_size, 0)
  frame
}

fn address(index: Int) -> Address { Address { generation: 0, offset: index * sector_size } }

// The log, which says what's on a board. formats.stet has the fields of its frames.
//
// Its first frame is the Manifest, which names the runs. Each later frame is a batch of records
// that aren't in a run yet. A batch counts whole or not at all, so a cancellation is never parted
// from its addition. A flush replaces the whole file, so one rename both adds the new run and drops
// the records that went into it.
//
// Once a batch is durable, an empty one is added as its receipt. A crash can only tear the last
// frame, and that's then never one that a player was told is saved. So damage to a saved score
// can't pass for a crash, unless it takes the receipt too. That's what the log's mark is for.
import ./entries { Changes, Record }
import ./formats { Features }
import ./frames { Address, Damaged }
import ./marks { Mark }
import ./runs { BlockSize, Summary }

pub const file_name = "log"

// `log_limit` is the most records that the log holds.
pub data Settings { log_limit: Size, block_size: BlockSize }

// `generation` counts the flushes, and `runs` goes from oldest to newest. Every entry in them has a
// turn before `next_turn`. `is_marked` means that the board has to have a mark, which one that an
// earlier release saved may not.
pub data Manifest {
  settings: Settings,
  generation: Int = 0,
  next_turn: Int = 0,
  runs: List<Summary> = [],
  is_marked: Bool = false,
  features: Features = Features {},
}

// `was_interrupted` means that the log ends in a torn frame, or in a batch that has no receipt.
// `marks` has one for the manifest, and one for each batch of records.
pub data Contents { manifest: Manifest, changes: Changes, was_interrupted: Bool, marks: List<Mark> }

const manifest_address = Address { generation: 0, offset: 0 }
const disk_block_size = 4096

// Returns a log that has no records.
pub fn start(manifest: Manifest) -> List<u8> {
  frames.seal(formats.encode_manifest(manifest), manifest_address)
}

// Returns the frame that adds this batch, once it's written at `offset`.
pub fn Manifest.batch_frame(self, batch: Changes, offset: Size) -> List<u8> {
  frames.seal(formats.encode_batch(batch), @address(offset))
}

pub fn Manifest.receipt_frame(self, offset: Size) -> List<u8> { @batch_frame(Changes {}, offset) }

// Returns false if a log of this size has to be copied before anything is added to it.
//
// If a receipt's sync fails and its writer is killed, the receipt reads back without being on the
// disk. The next batch usually mends that, by writing the same block again. But it doesn't if the
// receipt filled that block, or was the first thing in it, and a power cut could then leave a hole.
pub fn Manifest.is_safe_to_extend(self, size: Size) -> Bool {
  size % disk_block_size > @receipt_frame(0).size
}

pub fn Contents.last_mark(self) -> Mark { @marks.last() else panic("the manifest has a mark") }

// Returns whether this log has every score that was saved when the mark was made. A later log has
// them in its runs.
pub fn Contents.has_reached(self, mark: Mark) -> Bool {
  @manifest.generation > mark.generation or @marks.has(mark)
}

// A held entry has been listed, so its turn is covered too.
pub fn Contents.next_turn(self) -> Int {
  claim result >= @manifest.next_turn
  claim every record in @changes.listed { record.entry.turn < result }

  turn_after(@changes.listed, @manifest.next_turn)
}

// Returns a turn that's later than all of these records' turns.
pub fn turn_after(records: [Record], at_least: Int) -> Int {
  claim result >= at_least
  claim every record in records { record.entry.turn < result }

  var next = at_least
  for record in records { next = max(next, record.entry.turn + 1) }
  next
}

// Reads a log. `file` is its name, for a failure.
pub fn parse(input: [u8], file: Str) -> Contents {
  head = frames.unseal(input, manifest_address)
    else fail Damaged { file, problem: "the list of runs fails its checksum" }
  manifest = formats.decode_manifest(head)
    else fail Damaged { file, problem: "the list of runs can't be read" }

  var changes = Changes {}, end = frames.header_size + head.size, lacks_receipt = false
  var mark = Mark.at_start(manifest.generation, input[..end]), reached: List<Mark> = [mark]
  while frames.unseal(input[end..], manifest.address(end)) is some(payload) {
    batch = formats.decode_batch(payload)
      else fail Damaged { file, problem: "the records at {end} can't be read" }
    frame = input[end..end + frames.header_size + payload.size]
    lacks_receipt = not batch.is_empty()
    if lacks_receipt {
      mark = mark.after_batch(frame)
      reached.push(mark)
    }

    changes.append(batch)
    end += frame.size
  }

  // A frame is only written once all the earlier ones are durable, so a crash can tear just the
  // last. A good frame after a bad one means that saved scores were damaged.
  for at in end + 1..input.size {
    if frames.unseal(input[at..], manifest.address(at)) is not none {
      fail Damaged { file, problem: "the records at {end} fail their checksum" }
    }
  }

  Contents { manifest, changes, was_interrupted: lacks_receipt or end < input.size, marks: reached }
}

fn Manifest.address(self, offset: Int) -> Address { Address { generation: @generation, offset } }

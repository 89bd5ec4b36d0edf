// What is known about the few cells whose blocks aren't simply all anchored or all without support.
import ./materials { Level }
import ./patterns { Pattern }
import ./words { all_if }

pub type NoteId = u32

pub data Note {
  anchored: u64,

  // For an anchored block, whether it was rigid when it was anchored. For any other, whether it's
  // carried, which is to have a level.
  flags: u64,
  pattern: Pattern,

  // These bits, including both, cover the supported blocks that have been given a new material.
  repainted_low: u8 = 63,
  repainted_high: u8 = 0,
}

pub inline fn Note.links(self) -> u64 { @flags & @anchored }

pub inline fn Note.carried(self) -> u64 { @flags & ~@anchored }

pub inline fn Note.is_repainted(self) -> Bool { @repainted_low <= @repainted_high }

pub type Notes {
  notes: List<Note> = [],
  unused: List<NoteId> = [],
  plane_count: u8,

  // For each note, a word for each bit of a level. They mean something only for carried blocks.
  planes: List<u64> = [],
}

pub fn Notes.new(longest_reach: u16) -> Notes {
  Notes { plane_count: u8(u64(longest_reach).bit_width()) }
}

pub inline fn Notes.at(self, id: NoteId) -> edit Note { @notes[id] }

pub inline fn Notes.add(edit self, note: Note) -> NoteId {
  if @unused.pop() is some(id) {
    @notes[id] = note
    return id
  }

  @notes.push(note)
  NoteId(@notes.size - 1)
}

pub inline fn Notes.remove(edit self, id: NoteId) { @unused.push(id) }

pub inline fn Notes.prefetch(self, id: NoteId) {
  @notes.prefetch(id)
  @planes.prefetch(Int(id) * @plane_count)
  @planes.prefetch((Int(id) + 1) * @plane_count - 1)
}

pub fn Notes.count(self) -> Int { @notes.size - @unused.size }

inline fn Notes.planes_of(self, id: NoteId) -> edit [u64] {
  start = Int(id) * @plane_count
  @planes[start..start + @plane_count]
}

// Carries some blocks that aren't anchored. The level is from 1 to the longest reach.
pub inline fn Notes.set_level(edit self, id: NoteId, bits: u64, level: Level) {
  // Most notes last for one edit and never have a level, so the planes are only added now.
  end = (Int(id) + 1) * @plane_count
  if @planes.size < end { @planes.grow_to(end, 0) }

  @notes[id].flags |= bits
  var rest = level
  for edit plane in @planes_of(id) {
    plane = (plane & ~bits) | (bits & all_if((rest & 1) == 1))
    rest >>= 1
  }
}

// The level of the lowest of some carried blocks, and all of the cell's blocks that are at it.
pub inline fn Notes.lowest_level(self, id: NoteId, bits: u64) -> (Level, u64) {
  require bits != 0

  bit = bits.trailing_zeros()
  var level: u64 = 0, differs: u64 = 0
  for plane in reverse @planes_of(id) {
    level = (level <<% 1) | ((plane >> bit) & 1)
    differs |= plane ^ all_if(words.has(plane, bit))
  }

  (Level(level), @notes[id].carried() & ~differs)
}

// Which of some carried blocks are above a level, which is at most the longest reach.
pub inline fn Notes.above_level(self, id: NoteId, bits: u64, level: Level) -> u64 {
  if bits == 0 { return 0 }

  // Each higher bit of the numbers overrules the lower ones, wherever they differ in it.
  var is_above: u64 = 0, rest = level
  for plane in @planes_of(id) {
    is_above = (plane & is_above) | ((plane | is_above) & all_if((rest & 1) == 0))
    rest >>= 1
  }

  bits & is_above
}

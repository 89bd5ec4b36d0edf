// What is known about the few cells whose blocks aren't simply all anchored or all without support.
import ./growth { skip_middle_sizes }
import ./materials { Level }
import ./patterns { Pattern }
import ./planes { greater_than, number_at, planes_in, read_alike, write_number }
import ./words { all_if, has }

pub type NoteId = u32

pub data Note {
  anchored: u64,

  // For an anchored block, whether it was rigid when it was anchored. For any other, whether it's
  // carried, which is to have a level.
  flags: u64,
  pattern: Pattern,

  // Usually all of a cell's carried blocks have one level. If not this is zero, and they have a
  // slot of planes.
  level: u16 = 1,
  slot: u32 = 0,

  // These bits, including both, cover the supported blocks that have been given a new material.
  repainted_low: u8 = 63,
  repainted_high: u8 = 0,
}

pub inline fn Note.links(self) -> u64 { @flags & @anchored }

pub inline fn Note.carried(self) -> u64 { @flags & ~@anchored }

pub inline fn Note.is_repainted(self) -> Bool { @repainted_low <= @repainted_high }

pub inline fn Note.anchor(edit self, bits: u64, rigid: u64) {
  @anchored |= bits
  @flags = (@flags & ~bits) | (rigid & bits)
}

pub inline fn Note.unsupport(edit self, bits: u64) {
  @anchored &= ~bits
  @flags &= ~bits
}

pub type Notes {
  notes: List<Note> = [],
  unused: List<NoteId> = [],
  plane_count: u8,

  // For each slot, a word for each bit of a level. They mean something only for carried blocks.
  planes: List<u64> = [],
  slot_count: u32 = 0,
  unused_slots: List<u32> = [],
}
  claim @plane_count <= 16
  claim every id in @unused { id < @notes.size }
  claim every later in 0..@unused.size {
    every at in 0..later { @unused[at] != @unused[later] }
  }

// The pattern in a note, or none if the note isn't in use.
pub spec fn Notes.pattern_in(self, id: NoteId) -> Pattern? {
  if id < @notes.size and not @unused.has(id) { @notes[id].pattern } else { none }
}

pub spec fn Notes.keeps_patterns(self, earlier: Notes) -> Bool {
  every id: NoteId { @pattern_in(id) == earlier.pattern_in(id) }
}

pub fn Notes.new(longest_reach: u16) -> Notes {
  Notes { plane_count: u8(u64(longest_reach).bit_width()) }
}

pub inline fn Notes.at(self, id: NoteId) -> edit Note { @notes[id] }

pub inline fn Notes.add(edit self, note: Note) -> NoteId {
  claim (old self).pattern_in(result) is none and @pattern_in(result) == note.pattern
  claim every id: NoteId { id == result or @pattern_in(id) == (old self).pattern_in(id) }

  if @unused.pop() is some(id) {
    @notes[id] = note
    return id
  }

  skip_middle_sizes(edit @notes, 32)
  @notes.push(note)
  NoteId(@notes.size - 1)
}

pub fn Notes.add_copy(edit self, others: Notes, id: NoteId) -> NoteId {
  var note = others.at(id)
  if note.level == 0 {
    note.slot = @unused_slots.pop() else @add_slot()
    for at, plane in others.planes_of(others.at(id).slot) { @planes_of(note.slot)[at] = plane }
  }

  @add(note)
}

pub inline fn Notes.remove(edit self, id: NoteId) {
  proved require @pattern_in(id) is not none
  claim every other: NoteId {
    other == id or @pattern_in(other) == (old self).pattern_in(other)
  }

  if @notes[id].level == 0 { @unused_slots.push(@notes[id].slot) }
  @unused.push(id)
}

pub inline fn Notes.prefetch(self, id: NoteId) { @notes.prefetch(id) }

pub fn Notes.count(self) -> Int { @notes.size - @unused.size }

inline fn Notes.planes_of(self, slot: u32) -> edit [u64] {
  start = Int(slot) * @plane_count
  @planes[start..start + @plane_count]
}

// The level of a block, if it's carried.
spec fn Notes.level_at(self, note: Note, bit: Int) -> Int {
  require 0 <= bit < 64

  if note.level != 0 {
    note.level
  } else {
    number_at(planes_in(@planes, @plane_count, note.slot), bit)
  }
}

// Carries some blocks that aren't anchored. The level is from 1 to the longest reach.
pub inline fn Notes.set_level(edit self, id: NoteId, bits: u64, level: Level) {
  claim @keeps_patterns(old self)

  edit note = @notes[id]
  note.flags |= bits
  if note.level == level or bits == 0 { return }
  if note.level != 0 and note.carried() == bits {
    note.level = u16(level)
  } else {
    @set_mixed_level(id, bits, level)
  }
}

fn Notes.set_mixed_level(edit self, id: NoteId, bits: u64, level: Level) {
  claim @keeps_patterns(old self)

  if @notes[id].level != 0 {
    @notes[id].slot = @unused_slots.pop() else @add_slot()
    former = replace(edit @notes[id].level, 0)
    write_number(edit @planes_of(@notes[id].slot), u64.max_value(), former)
  }

  write_number(edit @planes_of(@notes[id].slot), bits, u16(level))
  if @lowest_level(id, bits).1 == @notes[id].carried() {
    @unused_slots.push(@notes[id].slot)
    @notes[id].level = u16(level)
  }
}

fn Notes.add_slot(edit self) -> u32 {
  skip_middle_sizes(edit @planes, 8)
  @planes.grow_by(@plane_count, 0)
  @slot_count += 1
  @slot_count - 1
}

// The level of the lowest of some carried blocks, and all of the cell's blocks that are at it.
pub inline fn Notes.lowest_level(self, id: NoteId, bits: u64) -> (Level, u64) {
  require bits != 0
  claim result.0 == @level_at(@notes[id], bits.trailing_zeros())
  claim every bit in 0..64 {
    has(result.1, bit)
      == (has(@notes[id].carried(), bit) and @level_at(@notes[id], bit) == result.0)
  }

  note = @notes[id]
  if note.level != 0 { return (note.level, note.carried()) }

  (level, alike) = read_alike(@planes_of(note.slot), bits.trailing_zeros())
  (level, note.carried() & alike)
}

// Which of some blocks are anchored, or carried above a level that's at most the longest reach.
pub inline fn Notes.above_level(self, id: NoteId, bits: u64, level: Level) -> u64 {
  claim if level < 1 << @plane_count {
    every bit in 0..64 {
      has(result, bit)
        == (has(bits, bit)
          and (has(@notes[id].anchored, bit)
            or (has(@notes[id].flags, bit) and @level_at(@notes[id], bit) > level)))
    }
  }

  note = @notes[id]
  if note.level != 0 {
    return bits & (note.anchored | (note.flags & all_if(note.level > level)))
  }

  if (bits & note.carried()) == 0 { return bits & note.anchored }

  bits & (note.anchored | (note.flags & @planes_above(note.slot, level)))
}

// This is seldom needed, so it isn't inlined in the floods.
fn Notes.planes_above(self, slot: u32, level: Level) -> u64 {
  greater_than(@planes_of(slot), level)
}

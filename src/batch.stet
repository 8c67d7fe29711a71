// What the parser makes of one chunk of a trace, knowing nothing of the chunks before it. The lines
// are counted from the chunk's start, and the Names are in the batch's own Spellings.
import ./names { Name, Spellings, no_name }
import ./problem { InvalidTrace }
import ./schema { Declaration }
import ./trace { Line, ObjectId, Step, never_line }

pub data Batch {
  line_count: Line = 0,
  malformed: InvalidTrace? = none,  // The batch stops short of this line.
  spellings: Spellings = Spellings.new(),
  declarations: List<(Line, Declaration)> = [],
  type_names: List<Name> = [],
  field_names: List<Name> = [],
  slots: List<Slot> = [],
  names: List<NameUse> = [],
  mentions: List<Mention> = [Mention { name: no_name, first_line: 0, last_use: 0 }],
  reuses: List<(Line, u32)> = [],  // The allocation at this line took this mention's name.
  hold_changes: List<HoldChange> = [],
  stores: [List<Store>; 2] = [[], []],  // Those with no key are first, and then those with one.
  // Their objects are mentions. The first is a spare. Each HoldChange, and each store that may be
  // late, has one that's nobody's until the recorder fills it in.
  steps: List<Step> = [Step.new(ObjectId(nobody), :hold)],
}

// What a store names: one of the batch's field_names, and a key or no_name.
pub data Slot { field_name: u32, key: Name }

// The first and last of the batch's mentions that have a name.
pub data NameUse { name: Name, first: u32, last: u32 }

// An object that the chunk mentions. They're in order of their first lines. The fields from
// `type_name` on are only for one that's allocated here.
pub data Mention {
  name: Name,
  first_line: Line,
  last_use: Line,
  type_name: u32 = absent,  // This is one of the batch's type_names.
  holds: u32 = 1,
  first_drop: Line = never_line,  // This is where the program first lets go of it.
  is_in_store: Bool = false,
  // A transient object is in no store, is freed at its last use, and has given up its name. So
  // nothing can depend on it, and it's only counted.
  is_transient: Bool = false,
  bytes: Int = 0,  // This is 0 for its type's own size.
}

// The first mention is of no object, and stands for null.
pub const nobody: u32 = 0

pub const absent: u32 = 0xffff_ffff

// A hold or a drop of an object from an earlier chunk.
pub data HoldChange { line: Line, object: u32, step: u32, is_drop: Bool }

// The step is the store's own, or else the last one before it.
pub data Store { line: Line, owner: u32, slot: u32, target: u32, step: u32 }

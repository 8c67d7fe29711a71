// What the parser makes of one chunk of a trace, knowing nothing of the chunks before it. The lines
// are counted from the chunk's start, and the Names are in the batch's own Spellings.
import ./names { Name, Spellings }
import ./problem { InvalidTrace }
import ./schema { Declaration }
import ./trace { Line }

pub data Batch {
  line_count: Line = 0,
  malformed: InvalidTrace? = none,  // The batch stops short of this line.
  spellings: Spellings = Spellings.new(),
  declarations: List<(Line, Declaration)> = [],
  type_names: List<Name> = [],
  field_names: List<Name> = [],
  slots: List<Slot> = [],
  names: List<NameUse> = [],
  mentions: List<Mention> = [],
  events: List<Event> = [],
}

// What a store names: one of the batch's field_names, and a key or no_name.
pub data Slot { field_name: u32, key: Name }

// The first and last of the batch's mentions that have a name.
pub data NameUse { name: Name, first: u32, last: u32 }

// An object that the chunk mentions. They're in order of their first lines.
pub data Mention {
  name: Name,
  first_line: Line,
  last_use: Line,
  type_name: u32 = absent,  // If it's allocated here, this is one of the batch's type_names.
  previous: u32 = absent,   // This is the mention that had its name until then.
  bytes: Int = 0,           // This is 0 for its type's own size.
}

pub const absent: u32 = 0xffff_ffff

// The action is `hold`, `drop` or the slot of a store. The object and a store's target are
// mentions, and null is `absent`. A plain use needs no event.
pub data Event { line: Line, action: u32, object: u32, target: u32 = absent }

pub const hold: u32 = 0xffff_fffe
pub const drop: u32 = 0xffff_ffff

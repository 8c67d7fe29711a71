// What the parser makes of one chunk of a trace, knowing nothing of the chunks before it. The lines
// are counted from the chunk's start, and the Names are in the batch's own Spellings.
import ./names { Name, Spellings, no_name }
import ./problem { InvalidTrace }
import ./schema { Declaration }
import ./trace { Line, ObjectId, Step, never_line }

pub data Batch {
  line_count: Line = 0,
  malformed: InvalidTrace? = none,  // The batch stops short of this line.
  spellings: Spellings = Spellings.new(),
  declarations: List<(Line, Declaration)> = [],
  type_names: List<Name> = [],
  field_names: List<Name> = [],
  slots: List<Slot> = [],
  names: List<NameUse> = [],
  mentions: List<Mention> = [Mention { name: no_name, first_line: 0, last_use: 0 }],
  reuses: List<(Line, u32)> = [],  // The allocation at this line took this mention's name.
  hold_changes: List<HoldChange> = [],
  stores: [List<Store>; 2] = [[], []],  // Those with no key are first, and then those with one.
  // Their objects are mentions. The first is a spare. Each HoldChange, and each store that may be
  // late, has one that's nobody's until the recorder fills it in.
  steps: List<Step> = [Step.new(ObjectId(nobody), :hold)],
}

// An allocation has taken this mention's name.
pub inline fn Batch.retire(edit self, previous: u32) {
  edit mention = @mentions[previous]
  is_transient =
    (mention.first_drop == mention.last_use) & (mention.holds == 0) & (not mention.is_in_store)
  mention.is_transient = is_transient
  if not is_transient { @reuses.push((@line_count, previous)) }
}

// What a store names: one of the batch's field_names, and a key or no_name.
pub data Slot { field_name: u32, key: Name }

// The first and last of the batch's mentions that have a name.
pub data NameUse { name: Name, first: u32, last: u32 }

// An object that the chunk mentions. They're in order of their first lines. The fields from
// `type_name` on are only for one that's allocated here.
pub data Mention {
  name: Name,
  first_line: Line,
  last_use: Line,
  type_name: u32 = absent,  // This is one of the batch's type_names.
  holds: u32 = 1,
  first_drop: Line = never_line,  // This is where the program first lets go of it.
  is_in_store: Bool = false,
  // A transient object is in no store, is freed at its last use, and has given up its name. So
  // nothing can depend on it, and it's only counted.
  is_transient: Bool = false,
  bytes: Int = 0,  // This is 0 for its type's own size.
}

// The first mention is of no object, and stands for null.
pub const nobody: u32 = 0

pub const absent: u32 = 0xffff_ffff

// A hold or a drop of an object from an earlier chunk.
pub data HoldChange { line: Line, object: u32, step: u32, is_drop: Bool }

// The step is the store's own, or else the last one before it.
pub data Store { line: Line, owner: u32, slot: u32, target: u32, step: u32 }

// A proof can't follow a batch from one core to another, so this type carries what's known of it.
pub type SoundBatch { batch: Batch }
  claim @batch.is_sound()

pub fn SoundBatch.of(take batch: Batch) -> SoundBatch {
  proved require batch.is_sound()

  SoundBatch { batch }
}

pub fn SoundBatch.into_batch(take self) -> Batch {
  claim result.is_sound()

  take @batch
}

// What the recorder's shortcuts rely on.
pub spec fn Batch.is_sound(self) -> Bool {
  stores_are_uses(@mentions, @stores[0])
    and stores_are_uses(@mentions, @stores[1])
    and hold_changes_are_uses(@mentions, @hold_changes)
    and drops_are_bounded(@mentions, @steps)
    and transients_are_idle(@mentions)
    and earlier_objects_are_named(@mentions, @names)
}

// A store is no later than the last uses of its owner and its target, and neither is left out.
pub spec fn stores_are_uses(mentions: [Mention], stores: [Store]) -> Bool {
  every store in stores {
    is_in_store(mentions, store.owner, store.line)
      and (store.target == nobody or is_in_store(mentions, store.target, store.line))
  }
}

spec fn is_in_store(mentions: [Mention], index: Int, line: Int) -> Bool {
  nobody < index < mentions.size
    and mentions[index].is_in_store
    and line <= mentions[index].last_use
}

pub spec fn hold_changes_are_uses(mentions: [Mention], changes: [HoldChange]) -> Bool {
  every change in changes {
    nobody < change.object < mentions.size
      and mentions[change.object].type_name == absent
      and change.line <= mentions[change.object].last_use
  }
}

// Each drop is between its object's first drop and its last use.
pub spec fn drops_are_bounded(mentions: [Mention], steps: [Step]) -> Bool {
  every step in steps {
    if step.action() is :drop(line) {
      mentions.get(Int(step.object())) is some(mention)
        and mention.type_name != absent
        and mention.first_drop <= line <= mention.last_use
    }
  }
}

// No field ever refers to or belongs to a transient object, and the program holds it up to its last
// use and no longer. So that's where it's freed, whichever fields are weak.
pub spec fn transients_are_idle(mentions: [Mention]) -> Bool {
  every mention in mentions {
    if mention.is_transient {
      not mention.is_in_store and mention.holds == 0 and mention.first_drop == mention.last_use
    }
  }
}

// The recorder finds an earlier chunk's object by its name, and so brings its last use up to date.
pub spec fn earlier_objects_are_named(mentions: [Mention], names: [NameUse]) -> Bool {
  every index in 1..mentions.size {
    if mentions[index].type_name == absent {
      any used in names { used.first == index }
    }
  }
}

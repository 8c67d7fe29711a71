// The elements of all the collections in a trace.
import ./index_table { IndexTable, hash_of }
import ./names { Name }
import ./schema { FieldId }
import ./trace { Link, ObjectId }

pub data Element { key: Name, owner: ObjectId, link: Link }

// Removing an element moves the last one into its place. That order decides among equally short
// paths in the report.
pub type Collections {
  pub readonly elements: List<Element> = [],
  indexes: IndexTable = IndexTable.new(3),
}

pub fn Collections.new() -> Collections { Collections {} }

// No store can name an earlier run's elements, so they needn't be found again.
pub fn Collections.start_run(edit self) { @indexes = IndexTable.new(3) }

pub fn Collections.expect_growth(edit self, factor: F64) { @indexes.expected_growth = factor }

// This leaves out the field, so that it's known before the field has been looked up.
inline fn hash_element(owner: ObjectId, key: Name) -> u64 {
  hash_of(key ^ (u64(Int(owner)) *% 0xd6e8_feb8_6659_fd93))
}

pub inline fn Collections.prefetch(self, owner: ObjectId, key: Name) {
  @indexes.prefetch(hash_element(owner, key))
}

// Sets or removes an element, and returns the link that it had.
pub inline fn Collections.store(
  edit self,
  owner: ObjectId,
  field: FieldId,
  key: Name,
  link: Link?,
) -> Link? {
  hash = hash_element(owner, key)
  place = @indexes.find(hash, index => {
    element = @elements[index]
    element.key == key and element.owner == owner and element.link.field() == field
  })

  match (@indexes.at(place), link) {
    (none, none) => none
    (none, some(new)) => {
      @indexes.set(place, hash, @elements.size)
      @elements.push(Element { key, owner, link: new })
      none
    }
    (some(index), some(new)) => replace(edit @elements[index].link, new)
    (some(index), none) => @remove(place, index)
  }
}

fn Collections.remove(edit self, place: Int, index: Int) -> Link {
  @indexes.remove(place)
  removed = @elements.swap_remove(index)
  if @elements.get(index) is some(moved) {
    hash = hash_element(moved.owner, moved.key)
    @indexes.set(@indexes.find(hash, other => other == @elements.size), hash, index)
  }

  removed.link
}

pub fn Collections.into_elements(take self) -> List<Element> { take @elements }

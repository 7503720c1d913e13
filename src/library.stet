// All of the volumes, each of which is one DICT database.
import ./volume { Volume }

pub type Library { pub readonly volumes: List<Volume> = [] }

pub fn Library.new() -> Library { Library {} }

// Returns false, and adds nothing, if another volume has that name.
pub fn Library.add(edit self, take added: Volume) -> Bool {
  if @position_of(added.name) is not none { return false }
  @volumes.push(added)
  true
}

pub fn Library.position_of(self, name: Str) -> Int? {
  @volumes.find_where(each => each.name.equals_no_case_ascii(name))
}

// Files, conversions, formats and places are each known by an id among those of their sort.
pub type Id = Int where 1 <= it <= 1_000_000_000

pub const highest_id: Id = 1_000_000_000

// Every new file, conversion, format and place gets its id here.
pub fn new_id(taken: [Id]) -> Id? {
  claim never panics
  claim (result is none) == taken.has(highest_id)
  claim if result is some(id) {
    every other in taken { other < id }
  }

  Id.of((taken.max() else 0) + 1)
}

// Gathers each flock's rows from the files that name it.
import ../farm { Flock, Name }

// These are looked up by a name's key.
pub type Flocks = Map<Text, Flock>

pub fn flock_named(edit flocks: Flocks, name: Name) -> edit Flock {
  flocks.get_or_insert(name.key, Flock { name: name.written, stays: [], treatments: [] })
}

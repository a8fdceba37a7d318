// How each kind of night runs, going by its own finished nights.
import ./calendar { Kind }
import ./chains { Schedule, schedule_of }
import ./nights { Night }
import ./waits { Habits, habits_of, spans_of }

pub type Routine { pub readonly key kind: Kind, habits: Habits }

fn routine_from(kind: Kind, own: [Night]) -> Routine {
  claim result.kind == kind

  Routine { kind, habits: habits_of(own.map(night => spans_of(night))) }
}

// Returns one for each kind that has a night. `nights` is the whole year, by date.
pub fn routines_of(nights: [Night]) -> List<Routine> {
  claim every night in nights {
    any routine in result { routine.kind == night.kind }
  }

  // Nothing else can sway a kind's chains and wins.
  claim every routine in result {
    own = nights.filter(night => night.kind == routine.kind and night.is_finished())
    identical(routine, routine_from(routine.kind, own))
  }

  Kind.all
    .filter(kind => nights.any(night => night.kind == kind))
    .map(
      kind => routine_from(kind, nights.filter(night => night.kind == kind and night.is_finished()))
    )
}

// `routines` are those of the night's year. Returns none for a night that didn't finish.
pub fn schedule_for(night: Night, routines: [Routine]) -> Schedule? {
  claim (result is not none) == night.is_finished()
  claim if result is some(found) {
    any routine in routines {
      routine.kind == night.kind and found == schedule_of(spans_of(night), routine.habits)
    }
  }

  if not night.is_finished() { return none }
  own = routines.first_where(routine => routine.kind == night.kind) else panic("its kind has one")
  schedule_of(spans_of(night), own.habits)
}

// How each kind of night runs, going by its own finished nights.
import ./calendar { Kind }
import ./chains { Schedule, schedule_of }
import ./cuts { Cuts, night_win }
import ./nights { Night }
import ./stats { median }
import ./waits { Habits, habits_of, spans_of }

pub const nights_replayed = 5

// `overrun` is how many seconds late it was.
pub data LateNight { schedule: Schedule, overrun: Int }

// The nights that a plan replays are kept ready, so that typing one stays quick.
pub type Routine {
  pub readonly key kind: Kind,
  habits: Habits,
  pub readonly latest: List<Schedule>,
  pub readonly late: List<LateNight>,
}

fn routine_from(kind: Kind, own: [Night]) -> Routine {
  proved require every night in own { night.has_no_job_twice() }
  claim result.kind == kind and result.habits.are_from(own.map(night => spans_of(night)))
  claim result.latest.size == min(5, own.size) and every i, schedule in result.latest {
    schedule == schedule_of(spans_of(own[own.size - result.latest.size + i]), result.habits)
  }

  spec were_late = own.filter(night => night.is_late())
  claim result.late.size == were_late.size and every i, night in were_late {
    result.late[i].overrun == -night.margin()
      and result.late[i].schedule == schedule_of(spans_of(night), result.habits)
  }

  habits = habits_of(own.map(night => spans_of(night)))
  latest = own.last_items(nights_replayed).map(night => schedule_of(spans_of(night), habits))
  late = own.filter(night => night.is_late()).map(night => LateNight {
    schedule: schedule_of(spans_of(night), habits),
    overrun: -night.margin(),
  })

  Routine { kind, habits, latest, late }
}

pub fn Routine.win(self, cuts: Cuts) -> Int {
  require not @latest.is_empty()
  claim result == median(@latest.map(schedule => night_win(schedule, cuts)))
  claim 0 <= result <= cuts.values().sum()

  median(@latest.map(schedule => night_win(schedule, cuts)))
}

// Returns how many of its late nights would have been on time.
pub fn Routine.rescued(self, cuts: Cuts) -> Int {
  claim result == @late.count(night => night_win(night.schedule, cuts) - night.overrun >= 0)

  @late.count(night => night_win(night.schedule, cuts) >= night.overrun)
}

// Returns one for each kind that has a night. `nights` is the whole year, by date.
pub fn routines_of(nights: [Night]) -> List<Routine> {
  proved require every night in nights { night.has_no_job_twice() }
  claim every night in nights {
    any routine in result { routine.kind == night.kind }
  }

  // Nothing else can sway a kind's chains and wins.
  claim every routine in result {
    own = nights.filter(night => night.kind == routine.kind and night.is_finished())
    identical(routine, routine_from(routine.kind, own))
  }

  Kind.all
    .filter(kind => nights.any(night => night.kind == kind))
    .map(
      kind => routine_from(kind, nights.filter(night => night.kind == kind and night.is_finished()))
    )
}

// `routines` are those of the night's year. Returns none for a night that didn't finish.
pub fn schedule_for(night: Night, routines: [Routine]) -> Schedule? {
  proved require night.has_no_job_twice()
  claim (result is not none) == night.is_finished()
  claim if result is some(found) {
    any routine in routines {
      routine.kind == night.kind and found == schedule_of(spans_of(night), routine.habits)
    }
  }

  if not night.is_finished() { return none }
  own = routines.first_where(routine => routine.kind == night.kind) else panic("its kind has one")
  schedule_of(spans_of(night), own.habits)
}

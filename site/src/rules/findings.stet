// What a job's trend on one kind of night amounts to.
import ./steps { is_a_change }
import ./trends { Series }

// These are in the order that they need attention.
pub table Finding | label: Str {
  creeping        | "Creeping"
  slower          | "Slower"
  faster          | "Faster"
  steady          | "Steady"
  stopped         | "Stopped"
  too_few         | "No verdict"
}

pub fn Finding.is_worse(self) -> Bool { self is :creeping | :slower }

pub fn finding_of(series: Series) -> Finding {
  claim (result == :too_few) == (series.trend is none) and result != :stopped
  claim (result == :creeping)
    == (series.trend?.creeps.last() is some(found) and found.fate == :ongoing and found.rise > 0)

  // Noise alone never makes it Slower or Faster.
  claim if series.trend is some(known) and result is :slower | :faster {
    (known.last_level() - known.first_level()).abs() >= known.doubt
  }

  claim if series.trend is some(known) and result == :slower {
    is_a_change(known.first_level(), known.last_level() - known.first_level())
  }

  claim if series.trend is some(known) and result == :faster {
    is_a_change(known.first_level(), known.first_level() - known.last_level())
  }

  claim if series.trend is some(known) and result == :steady {
    gap = (known.last_level() - known.first_level()).abs()
    not is_a_change(known.first_level(), gap) or gap < known.doubt
  }

  trend = series.trend else return :too_few
  if trend.ongoing_creep() is some(creep) and creep.rise > 0 { return :creeping }
  if not trend.has_changed() { return :steady }
  if trend.net_change() > 0 { :slower } else { :faster }
}

// Which way a job had gone on one kind of night when it last ran, from least pressing to most.
pub type Drift = unknown | level | better | worse

pub fn drift_of(series: Series) -> Drift {
  // A job that was creeping up when it stopped isn't Creeping now, but that's still its story.
  if series.trend?.creeps.last() is some(creep) and creep.fate == :job_stopped and creep.rise > 0 {
    return :worse
  }

  match finding_of(series) {
    :creeping | :slower => :worse
    :faster => :better
    :steady => :level
    :stopped | :too_few => :unknown
  }
}

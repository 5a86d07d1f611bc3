// The operator's limits on how long a bicycle may stay, and how long its owner has to fetch it.
import settings

// `overstay` is how much confirmed time makes a bicycle overdue. Both fields can only come from the
// settings.
pub type Policy { pub readonly overstay: Duration, pub readonly grace: Duration }

pub fn Policy.from_settings() -> Policy {
  claim if succeeds {
    any settings.int(name, _, _) returned days {
      name == "OVERSTAY_DAYS" and result.overstay == 86_400s * (days else 14)
    }
  }

  claim if succeeds {
    any settings.int(name, _, _) returned days {
      name == "GRACE_DAYS" and result.grace == 86_400s * (days else 7)
    }
  }

  days = settings.int("OVERSTAY_DAYS", 1, 365) else 14
  grace_days = settings.int("GRACE_DAYS", 1, 60) else 7
  Policy { overstay: 24h * days, grace: 24h * grace_days }
}

// A bicycle that was swapped in unseen has had none of its own time, so it gets all of that.
pub fn Policy.grace_for(self, may_be_swapped: Bool) -> Duration {
  if may_be_swapped { max(@grace, @overstay) } else { @grace }
}

// The operator's limit on how long a bicycle may stay.
import settings

// `overstay` is how much confirmed time makes a bicycle overdue. It can only come from the setting.
pub type Policy { pub readonly overstay: Duration }

pub fn Policy.from_settings() -> Policy {
  claim if succeeds {
    any settings.int(name, _, _) returned days {
      name == "OVERSTAY_DAYS" and result.overstay == 86_400s * (days else 14)
    }
  }

  days = settings.int("OVERSTAY_DAYS", 1, 365) else 14
  Policy { overstay: 24h * days }
}

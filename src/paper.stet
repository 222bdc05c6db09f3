// The papers that funds submit.
import json { Json }
import ./terms { Code, Country, Name, Period }

// A residence certificate for one of the fund's individual owners, or with no `owner`, for the fund
// itself. `serial` is the number that the tax office gave it.
pub data Certificate is Json { owner: Code?, name: Name, country: Country, serial: Name }

pub type Content = certificate(Certificate)

pub table Kind | daily_quota: Int {
  certificate  | 50_000
}

pub fn Content.kind(self) -> Kind {
  match self {
    :certificate(_) => :certificate
  }
}

pub data Signature is Json { by: Text, at: Moment }

pub data Paper { fund: Text, period: Period, content: Content, submitted: Signature }

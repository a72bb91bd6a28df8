// The year whose exclusion is prorated.
import time { Year }

pub type Maximum = Int where 1 <= it <= 999_999, "must be from 1 to 999,999"

// `maximum` is that year's maximum exclusion, in dollars.
pub data TaxYear { year: Year, maximum: Maximum? = none }

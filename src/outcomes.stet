// What the analysis says of a recording. These types are stored.
import ./targets { Reading }

pub type Rejection =
  | bad_header
  | bad_sample_rate
  | partial_sample
  | too_short
  | no_pitch
  | ambiguous
  | out_of_range

pub type Outcome = measured(Reading) | rejected(Rejection)

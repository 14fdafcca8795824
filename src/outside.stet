// What the controller can ask of the coaches and the platform.

pub type Kg = Int where 1 <= it <= 500

pub type CoachAnswer = change(Kg) | failed
pub type BarAnswer = up | failed
pub type VerdictAnswer = good | bad | failed

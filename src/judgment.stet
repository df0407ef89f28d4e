// The rule for calling one version harder or easier than another.
import ./stats { Hundredths }

const smallest_real_gap: Hundredths = 0.05  // Less than this between two versions may be noise.

pub table Judgment | words: Str {
  harder           | "harder"
  about_as_hard    | "about as hard"
  easier           | "easier"
}

// Judges a version by a share of it, and what that's worth on another, both as they're printed.
pub fn judge(own: Hundredths, worth: Hundredths) -> Judgment {
  if worth - own >= smallest_real_gap { return :harder }
  if own - worth >= smallest_real_gap { :easier } else { :about_as_hard }
}

test judge {
  0.50, 0.55 => :harder
  0.50, 0.54 => :about_as_hard
  0.50, 0.46 => :about_as_hard
  0.50, 0.45 => :easier
}

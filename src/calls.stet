// What the uploader asks of the map server, and what it hears back.
import ./drafts { Stored }
import ./history { Upload }
import ./schedule { BundleId }

// A bundle has one call under way at a time.
pub data Call { bundle: BundleId, request: Request }
pub data Reply { bundle: BundleId, answer: Answer }

pub type Request = look_up(ids: List<Int>, delay: Duration) | upload(Upload)

// A call that fails in any other way is simply made again, so every answer is definite.
pub type Answer =
  | found(List<Stored>)
  | accepted(new_ids: List<Int>)
  | stale          // Someone has changed a feature since it was looked up. Nothing was applied.
  | refused(Text)  // Nothing was applied, and it never would be.

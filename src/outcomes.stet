// How an edit can end.
import json { Json }
import ./features { Feature }

pub type Outcome = done(Done) | set_aside(SetAside)
pub Outcome is Json

// `id` is that of the feature that the edit created, changed or deleted.
pub data Done { effect: Effect, id: Int }

pub type Effect =
  | uploaded   // just as the mapper left it
  | merged     // together with what the mapper didn't see, such as someone else's changes
  | unchanged  // the map was already that way

// `detail` is for a person to read. After a conflict, `on_map` is the other side of it.
pub data SetAside { reason: Reason, detail: Text, on_map: Feature? = none }

pub type Reason =
  | conflict       // what the edit changes or uses is gone, or isn't as the mapper saw it
  | depends        // it needs a new feature that was itself set aside
  | bad_reference  // it uses an id that doesn't stand for one feature of the right kind
  | unreadable
  | refused  // by the map server

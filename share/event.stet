// One thing that someone did to a closure.
import ./closure { Terms }

pub type Comment = Text
  where not it.is_blank() and it.char_count() <= 2_000, "Write a comment of up to 2,000 characters."

pub type Event =
  | planned(Terms)
  | changed(Terms)
  | canceled
  | restored(Terms)
  | published(Terms)
  | taken_down
  | commented(Comment)
  | cancellation_published

// What a restart keeps besides the reports.
import ./free_time { SavedFreeTime }
import ./report { Id }

// Who is marked missing, and free time with the marks that say whom it doesn't excuse.
pub data Marks { missing: Set<Id> = Set(), free_time: SavedFreeTime = SavedFreeTime {} }

// Returns these marks with what earlier ones had that takes a line to end: each member who was
// missing, and a free time that was on.
pub fn Marks.still_owing(self, earlier: Marks) -> Marks {
  Marks {
    missing: @missing.union(earlier.missing),
    free_time: SavedFreeTime { ..@free_time, is_on: @free_time.is_on or earlier.free_time.is_on },
  }
}

// The settings by which an organizer has a series scored.
import json { Json }
import ./absences { AverageSettings }
import ./discards { Schedule }

pub data Scoring {
  discards_after: Schedule = [4, 8],

  // Its `average_of` and `round_to` also govern `average` redress. The rest of it doesn't.
  excused_absences: AverageSettings = AverageSettings {},
}

pub Scoring is Json

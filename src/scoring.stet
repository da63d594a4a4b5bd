// The settings by which an organizer has a series scored.
import json { Json }
import ./absences { AverageSettings }
import ./discards { Schedule }

pub data Scoring {
  discards_after: Schedule = [4, 8],
  excused_absences: AverageSettings = AverageSettings {},
}

pub Scoring is Json

// The settings by which an organizer has a series scored.
import json { Json }
import ./discards { Schedule }

pub data Scoring { discards_after: Schedule = [4, 8] }
pub Scoring is Json

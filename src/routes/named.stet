// A sailor or a boat, as a request names it and as a reply shows it.
import json { Json }
import ../names { PostedName }

pub data NewName is Json { name: PostedName }
pub data Named is Json { id: Text, name: Text }

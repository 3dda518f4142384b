// What editors draft.
import json { Json }
import ./names { is_phrase }
import ./search { Condition }

pub type Wording = Text where is_phrase(it, 40), "must be one trimmed line of 1 to 40 bytes"

// A condition that titles may use, and the words that say it there.
pub data Filter is Json { wording: Wording, condition: Condition }

// One part of a name, as a caller gives it.

import ./grammar { Case }

// How a person has had their own name written in one case.
pub data RecordedForm { case: Case, form: Text }

// A surname, a given name or a patronymic. `text` is in the nominative.
pub data Name { text: Text, recorded: List<RecordedForm> = [] }

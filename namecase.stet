// Inflects Ukrainian personal names by rules that a linguist supplies.

import ./compiler
import ./full_name
import ./inflection
import ./lookup

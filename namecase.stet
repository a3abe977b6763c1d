// Inflects Ukrainian personal names by rules that a linguist supplies.

import ./compiler
import ./inflection

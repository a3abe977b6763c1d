// Inflects Ukrainian personal names by rules that a linguist supplies.

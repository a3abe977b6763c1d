# namecase

Inflects Ukrainian personal names by rules that a linguist supplies, for a program in Go.

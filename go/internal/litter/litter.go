// Package litter is for tests, which can't use cgo themselves. It chooses what C code will find in
// memory that it hasn't set.
package litter

// #include <stdint.h>
// #include <stdlib.h>
//
// static void fill(volatile uintptr_t *words, size_t count, uintptr_t word) {
//   for (size_t i = 0; i < count; i++) words[i] = word;
// }
//
// static void spread(uintptr_t word) {
//   for (size_t count = 1; count <= 64; count++) {
//     uintptr_t *block = malloc(count * sizeof word);
//     fill(block, count, word);
//     free(block);
//   }
//
//   uintptr_t stack[2048];
//   fill(stack, 2048, word);
// }
import "C"

// Spread leaves a word all over this thread's C stack, and in the small blocks that malloc will
// give it next.
func Spread(word uintptr) { C.spread(C.uintptr_t(word)) }

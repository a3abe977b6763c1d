#include "lib/namecase_rt.c"
#include "lib/namecase_try.c"

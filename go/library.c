#include "lib/firmsim_rt.c"
#include "lib/firmsim_try.c"

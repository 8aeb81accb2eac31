#include "lib/fourscreens_rt.c"
#include "lib/fourscreens_try.c"

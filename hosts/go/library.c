// cgo only compiles the C files in the package's own folder.
#include "lib/tiebreak_rt.c"
#include "lib/tiebreak_try.c"

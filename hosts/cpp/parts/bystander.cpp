// A part that has this file compiles a sheet as it starts, and shares it with nobody.
#include "style_resolver.hpp"

static const style::Sheet own("@property padding: 0;");

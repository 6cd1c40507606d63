// MySQL's variables, whose names may have quotes or look like a string's prefix.

import ./helpers { mysql }

expect mysql("SELECT @`v`") == "SELECT @ `v`"

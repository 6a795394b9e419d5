// Has `stet prove` show that nothing in the package can panic, other than a user's own transform.
//
// Nothing may import this file. If the line were in a module that users reach, each release of
// theirs would check it again without the claims that it rests on, and would fail.
must not panic

import ./frametree

// Has `stet prove` show that the package can't panic or hang, which would end a run with no report.
//
// These lines aren't in latency.stet, since every program that imports it would then have to find
// the proofs again, and couldn't be released if it missed one.
must only panic explicitly
must terminate

import ./latency

// A vendor that filled up in 40 MB has to restart and end its holds in 36. This needs the ordinary
// build, so run it by slow/run.sh.
import ../test/support/full_vendor

fn main() { full_vendor.fill_and_restart("36M") }

// The build that scripts get has about 4 MB more code than `stet build` makes, and that counts
// against the limit. So the restart has 38 MB here, and slow/full_vendor.stet gives the other 36.
import ./support/full_vendor

fn main() { full_vendor.fill_and_restart("38M") }

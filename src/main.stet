// Moves a wedding's date with its venue, caterer and band together. README.md has the protocol.
import cli
import net
import system
import ./terms { Vendor }
import ./vendor/vendor

// Moves a wedding's date with its venue, caterer and band together.
data Options {
  vendor: Vendor,       // whose calendar this is
  listen: net.Address,  // where clients connect
  data: cli.File,       // the folder that this server saves its data in
}

Options is cli.Cli { vendor as "VENDOR" }

// The exit code is 2 for a bad option, 3 if the data is in use, 4 if it's damaged, and 1 for any
// other failure.
fn main() {
  system.private_file_modes()  // so that this machine's other users can't read what it saves
  options = cli.read<Options>("wedding")
  vendor.run(options.vendor, options.listen, options.data.path())
}

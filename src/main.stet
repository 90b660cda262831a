// Starts the coordinator or one vendor. README.md has the protocol.
import cli
import net
import system
import ./coordinator/coordinator
import ./coordinator/courier
import ./terms { PlannerId, Vendor }
import ./vendor/vendor

// Moves a wedding's date with its venue, caterer and band together.
data Options {
  listen: net.Address,  // where clients connect
  data: cli.File,       // the folder that this server saves its data in
  role: Role,
}

type Role =
  | coordinator(CoordinatorOptions)  // take the planner's moves, and see each one through
  | vendor(name: Vendor)             // keep the calendar of the venue, caterer or band

data CoordinatorOptions {
  vendors: courier.Addresses,
  take_over: PlannerId?,  // the id of a lost coordinator, whose weddings a new folder is to have
}

Options is cli.Cli { role as "COMMAND" }

// The exit code is 2 for a bad option or another server's data, 3 if the data is in use, 4 if it's
// damaged, and 1 for any other failure.
fn main() {
  system.private_file_modes()  // so that this machine's other users can't read what it saves
  options = cli.read<Options>("wedding")
  match options.role {
    :coordinator(own) =>
      coordinator.run(options.listen, options.data.path(), own.vendors, own.take_over)
    :vendor(name) => vendor.run(name, options.listen, options.data.path())
  }
}
